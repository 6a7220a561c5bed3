0.0 0.2 -0.2 0.2 0.5 0.2 0.8 -0.4 0.0 -0.4 -0.4 -0.1 0.1 0.2 0.3 1.1 0.4 -0.8 0.1 -0.3 -0.3 0.7 -0.1 -1.0 0.2 -0.1 -0.6 -0.5 -0.3 -0.0 -0.2 0.0 0.9 -0.4 -0.4 -0.1 0.5 -0.4 0.7 -0.7 -0.5 -0.0 -0.4 -0.3 0.2 0.4 0.1 -0.1 0.7 0.2 -0.1 0.6 -0.5 0.1 0.3 -0.0 -0.3 0.2 -0.3 -0.3 -0.5 0.7 -0.3 0.6 0.2 -0.1 0.3 0.1 0.1 -0.7 0.0 0.4 0.2 0.5 0.7 0.2 1.0 -0.8 -0.1 -1.3 0.4 0.0 0.8 -0.2 -1.0 0.6 -0.7 -0.6 -0.1 0.3 -0.3 0.1 -0.9 0.9 -0.0 0.1 0.3 0.1 0.1 -0.5 -0.1 0.2 0.5 -0.1 0.0
0.2 0.3 0.1 -0.1 -0.3 0.6 0.1 0.0 1.7 0.4 0.4 0.1 -0.5 0.6 -0.0 0.0 0.5 0.5 0.1 0.0 1.0 0.3 -0.5 0.4 0.1 0.0 0.3 0.1 1.0 0.1 0.1 0.6 -0.3 0.5 -0.0 0.6 -0.4 0.2 -0.8 -0.2 0.0 0.2 1.0 0.9 -0.7 -0.4 0.6 0.2 -0.7 0.2 -0.6 -0.4 -0.6 -0.1 1.1 0.2 -0.1 1.3 -0.2 -0.1 -0.1 0.2 -0.2 0.7 -0.1 0.3 0.1 -0.4 -0.5 -0.0 -1.1 0.0 0.0 0.1 -0.0 0.2 -0.2 0.3 -0.8 0.5 -0.4 0.2 -0.2 -0.2 -0.4 0.7 -0.5 -0.6 0.1 0.1 0.0 -0.5 -0.3 0.5 -0.5 0.3 0.4 0.1 -0.6 1.0 0.1 0.1 -0.2 -0.5 -0.1
0.1 -0.4 0.1 0.6 0.2 -0.0 0.5 0.5 0.5 -0.4 -0.9 0.4 0.0 -0.2 0.2 -0.2 -0.3 0.9 -0.8 0.4 0.5 0.9 0.1 0.3 -0.5 0.0 -1.0 -0.3 -0.0 -0.1 inf inf inf inf inf inf inf inf inf inf inf inf inf inf inf inf inf inf inf inf inf inf inf inf inf inf inf inf inf inf 248.1 245.8 245.3 244.1 243.9 244.3 244.6 244.8 243.8 244.9 243.5* 242.0 238.7 236.1 231.8 227.1 222.8 215.8 210.4 202.9 197.8 191.3 185.1 180.0 174.6 171.3 168.8 165.3 165.9 165.6 165.3 166.2 168.2 170.8 173.8 178.3 179.6 183.3 186.0 186.8 188.4 189.5 188.5 188.4 187.0
183.2 179.5 176.3 171.8 166.7 162.2 157.7 153.4 149.7 145.5 142.3 140.1 140.7 139.3 139.8 142.7 144.1 147.5 149.5 152.9 156.7 161.0 164.5 167.7 171.4 173.0 173.1* 174.4 174.2 172.4 172.0 168.6 165.6 160.8 156.4 153.1 148.4 144.1 140.6 137.5 134.9 132.9 132.2 133.2 132.9 133.3 136.6 137.9 140.4 143.8 147.1 152.2 154.5 157.5 160.7 163.1 164.1 165.3 165.7 165.4 163.2 161.9 159.1 156.1 152.0 148.0 145.4 141.6 137.6 134.5 132.9 131.7 129.8 130.5 129.8 131.1 133.2 136.3 138.2 142.7 147.3 149.9 154.7 158.7 162.4 165.1 166.3* 168.7 167.6 167.1 167.3 165.0 161.4 159.3 155.5 151.5 146.8 142.3 138.3 135.6 132.8 130.3 128.8 128.8 127.9
129.1 132.2 133.3 136.4 140.7 143.2 148.9 151.4 155.5 158.7 161.9 164.4 166.9 167.2 168.0 166.9 164.3 162.6 159.3 156.0 152.4 148.5 144.5 139.3 136.7 133.4 132.0 129.1 128.1 127.8 128.8 129.1 131.8 134.5 137.9 141.5 145.2 149.6 152.8 157.9 160.4 162.2 165.0* 166.9 166.8 166.4 164.2 164.1 160.8 156.6 153.8 150.8 146.3 141.3 138.0 135.0 133.1 129.9 128.6 127.3 127.6 127.9 129.2 131.3 134.4 138.4 141.2 145.4 148.8 151.9 154.7 158.8 160.5 162.1 163.6 163.2 162.0 160.7 158.8 157.2 152.5 148.7 145.9 142.5 138.7 136.2 133.1 130.4 128.6 128.4 128.1 128.3 128.4 131.1 132.5 135.3 140.7 144.1 148.0 152.3 156.2 158.8 161.6 164.0* 165.6*
166.0 165.1 166.2 162.8 160.5 158.2 154.4 150.9 147.9 143.4 138.6 135.5 132.3 130.5 127.6 126.5 125.9 127.6 128.9 131.2 134.0 136.2 140.2 143.8 148.9 152.6 155.0 159.2 161.7 163.8 165.4 165.2 165.1 163.8 162.0 159.3 157.3 153.5 149.3 144.6 142.7 137.8 134.4 131.7 129.9 127.3 125.4 126.3 127.2 128.4 131.6 133.5 137.2 140.3 145.0 148.2 152.8 156.0 159.1 161.8 162.7* 164.5 165.2 164.5 164.1 162.0 158.6 156.5 152.2 148.8 145.2 140.1 136.5 133.6 130.6 127.7 127.3 126.3 126.3 127.1 128.7 129.9 133.1 135.7 139.0 142.3 146.8 148.4 152.4 155.9 157.6 159.1 161.0 160.3 160.2 159.5 157.3 154.9 152.4 149.6 145.3 142.5 138.7 135.2 131.7
130.7 128.2 126.6 125.7 126.7 126.4 127.7 130.1 133.3 136.8 139.3 144.3 148.2 152.4 155.1 159.1 161.9 162.5* 163.7 164.7 164.4 162.6 161.2 157.3 155.5 151.7 148.1 144.0 140.2 136.0 133.6 129.1 128.0 126.0 126.5 124.9 126.3 127.8 130.4 132.8 135.5 139.6 144.1 147.7 150.8 154.0 157.1 160.2 162.1 163.2 163.5 163.5 163.0 161.0 157.8 155.3 151.4 148.4 144.4 140.5 137.4 133.5 130.6 128.5 125.6 125.1 124.9 126.2 127.2 128.6 131.6 135.0 138.5 142.3 145.6 150.2 153.0 156.6 159.1 161.3* 163.5* 163.1 162.9 160.9 160.0 158.2 155.0 152.2 148.0 144.7 140.5 137.3 133.2 130.8 127.7 125.7 125.6 124.1 124.7 127.1 128.1 130.5 133.2 136.1 140.5
143.0 147.1 149.6 152.1 154.8 157.0 159.6 158.7 159.2 157.5 157.2 154.9 152.7 149.6 146.1 143.0 139.5 136.6 132.9 130.1 127.2 126.5 124.8 124.0 125.2 126.1 127.3 129.7 131.9 134.7 139.6 142.6 147.4 150.6 154.2 156.8 159.6 161.5* 162.2 162.8 162.3 160.6 157.9 156.6 152.9 149.2 145.1 141.3 139.1 135.7 132.2 129.8 125.6 125.4 123.5 123.4 125.1 126.7 127.8 130.1 133.3 137.5 141.8 146.1 149.1 151.8 154.9 158.0 160.3 160.3 162.1 161.5 161.3 158.4 157.5 154.9 151.6 148.1 143.6 139.8 135.5 132.7 129.3 127.5 125.7 124.1 124.5 123.3 124.8 127.7 129.1 132.5 134.2 139.8 142.5 146.2 150.6 153.5 155.4 159.3 159.8* 161.1 161.2 160.8 159.6
157.7 155.1 153.6 149.0 145.5 141.1 138.6 134.4 131.0 127.9 126.3 123.5 123.2 123.2 124.1 125.2 126.3 129.6 131.9 134.9 138.6 141.7 145.0 148.1 151.4 153.5 155.5 156.3 157.8 157.3 156.1 155.7 152.5 150.4 148.3 144.5 141.3 137.8 134.7 131.9 129.2 126.2 124.5 122.6 122.8 123.4 124.1 126.2 127.7 130.7 134.2 136.7 141.7 144.0 148.2 150.8 154.5 156.6 159.4* 159.2 160.9 160.5 159.6 158.2 155.8 152.1 149.6 145.4 141.7 138.1 134.4 131.1 128.9 126.0 123.3 122.7 122.4 124.1 124.2 125.5 128.3 129.8 135.0 137.6 141.0 145.6 148.3 151.4 155.2 158.1 158.7 159.8 160.1 160.0 158.4 156.9 154.0 151.4 148.6 143.9 141.3 138.1 133.3 130.2 127.7
125.3 123.1 123.0 122.6 123.3 124.3 125.4 128.1 130.8 135.6 137.7 142.0 146.0 148.7 152.0 154.9 157.7 158.0* 159.6 159.9 159.5 157.6 156.6 153.9 150.3 146.9 144.8 139.9 135.7 133.2 129.3 127.0 125.0 122.7 121.5 122.9 121.8 122.9 125.2 127.6 129.9 132.5 136.6 138.9 142.3 146.1 149.2 151.3 153.5 154.7 155.7 155.2 154.7 154.2 152.8 149.9 147.1 144.4 141.8 137.9 134.5 131.5 128.5 126.4 124.0 122.8 121.7 121.3 122.1 123.4 124.3 127.6 130.5 133.6 136.7 140.5 144.8 147.5 151.5 153.6 156.2 156.2* 158.9 158.9 157.6 157.7 155.1 152.4 150.8 147.5 143.8 140.1 136.6 131.7 129.3 127.3 124.6 122.7 121.5 121.1 121.3 122.7 123.1 127.4 129.7
131.5 136.4 140.1 143.5 147.4 150.6 153.3 154.5 155.9 157.6 158.8 157.1 156.7 155.0 152.9 149.4 147.3 143.4 140.4 136.3 132.8 130.0 127.3 124.6 122.2 121.6 121.5 121.6 122.9 124.3 125.8 129.7 132.1 135.5 138.9 141.7 144.8 149.4 152.4 155.2 155.8* 157.3 157.7 158.1 156.5 154.9 152.5 150.4 147.9 143.5 140.3 137.6 133.0 129.0 126.6 125.0 122.7 120.9 120.3 121.3 120.7 123.3 124.2 127.0 128.9 132.0 136.7 138.7 141.4 145.2 147.3 149.4 151.3 152.7 154.3 152.9 153.3 151.2 150.5 147.8 145.7 142.3 139.7 136.4 133.0 130.1 126.8 124.4 122.3 121.6 120.6 120.2 120.2 121.8 123.9 126.3 128.5 132.3 134.8 138.7 141.9 146.0 148.5 151.3 154.5
156.1* 155.8 157.5 157.1 156.1 153.8 152.5 149.4 145.3 141.5 138.5 135.7 133.6 128.1 126.2 123.6 121.8 120.8 120.4 120.1 121.8 122.7 125.0 127.6 129.5 134.1 136.3 140.3 143.6 146.6 149.9 151.7 154.7 155.7 156.1 156.6 156.0 154.5 151.7 150.4 147.4 145.0 141.7 137.6 133.8 130.4 126.9 124.3 121.9 120.4 119.4 120.2 120.8 119.6 122.7 124.0 127.0 130.8 134.1 139.3 141.3 144.2 147.0 150.7 152.4 154.3* 154.9 156.7 156.1 155.5 153.2 151.4 148.5 145.2 142.7 138.0 135.1 131.3 128.7 125.0 123.2 120.9 119.8 119.1 120.2 119.3 121.6 122.4 126.3 127.5 130.7 132.6 137.2 139.5 142.1 145.3 148.4 149.2 151.0 152.3 152.5 151.1 149.9 149.6 147.4
145.1 142.4 138.9 136.1 132.3 129.4 126.8 123.9 122.0 121.3 119.3 119.3 119.1 119.1 121.5 122.2 125.8 128.5 131.3 135.5 138.4 143.0 144.4 148.9 151.2 153.0 153.6* 154.4 154.1 154.7 153.3 152.1 149.5 146.9 142.7 140.2 136.9 133.7 128.6 127.3 123.1 121.8 120.2 120.0 118.8 118.7 119.1 120.5 122.4 125.5 128.1 132.3 134.6 139.0 141.9 144.7 148.1 149.6 152.6 153.8 154.3 154.8 154.4 153.4 151.1 148.5 146.3 141.9 140.3 135.9 132.8 130.1 125.9 123.4 121.4 119.2 119.1 117.3 118.1 119.4 120.8 122.4 126.0 128.9 131.4 135.1 137.6 142.1 144.9 148.0 150.4 152.1 153.3* 153.4 153.3 153.0 152.9 150.8 148.1 145.3 142.9 139.2 136.6 132.2 128.5
124.9 122.9 121.3 118.6 118.6 118.1 117.3 118.8 119.2 121.8 123.7 126.8 128.8 132.3 135.7 138.2 141.1 143.5 146.6 148.0 149.6 150.4 150.3 149.9 148.4 147.2 145.5 142.1 139.5 137.5 134.9 131.2 128.0 125.9 123.2 121.4 119.5 118.1 117.9 118.2 118.7 118.7 122.2 123.5 126.0 129.0 133.1 135.2 139.1 143.0 146.1 149.2 150.5 151.6* 152.6 153.6 153.0 152.1 150.1 147.9 145.5 143.0 139.8 137.0 133.2 129.6 127.0 122.9 120.8 119.6 118.4 117.2 116.3 116.9 118.8 120.7 -1.0 -0.2 -0.0 0.5 0.5 -0.2 -0.5 -0.1 -0.3 -0.4 0.3 -0.0 -1.3 -0.0 0.2 -0.7 0.7 0.2 -0.0 -0.3 0.5 0.5 -0.4 -1.2 0.6 -0.1 -1.1 0.5 -1.3
-0.4 -0.8 -0.8 -0.0 1.1 -0.5 0.6 -0.4 -0.5 0.0 -1.0 0.8 -0.4 -0.8 -0.1 -0.2 -0.4 0.1 0.7 -0.2 -0.4 0.4 0.5 -0.4 -0.1 -0.5 -0.8 0.4 0.2 0.7 0.9 -1.4 -0.7 -0.1 0.9 -0.0 0.4 -0.4 0.6 0.7 0.7 0.4 -0.2 0.9 -0.4 -0.5 -0.4 0.1 0.6 -0.0 0.2 -0.1 0.3 0.0 -0.6 1.3 0.4 0.4 0.3 -0.3 -0.1 0.3 0.6 0.2 -0.3 -0.1 -0.5 -0.2 -0.1 -0.4 0.1 1.0 -0.3 -0.8 -0.4 0.6 -0.5 0.5 0.6 -0.2 -0.7 0.2 -0.5 0.0 0.9 0.1 -1.0 -0.1 -0.6 0.9 0.1 -0.3 0.0 -0.1 -0.5 -0.7 -0.1 -0.4 -0.2 0.3 0.5 -0.4 0.1 -0.6 -1.1
0.5 0.8 -0.3 -0.6 -0.9 -0.2 0.4 0.2 -0.7 0.1 -0.8 -0.2 0.1 0.1 -1.0 -0.4 -0.1 0.2 -0.3 0.2 0.6 -0.8 0.1 1.2 0.1 -0.1 0.6 0.5 0.1 -1.2 -0.0 0.1 0.2 0.7 -0.8 -0.6 0.0 0.4 -0.4 -0.5 0.2 0.0 0.4 -0.1 0.1 -0.8 0.2 0.2 -0.2 -0.7 0.8 0.4 -0.1 0.4 0.9 -0.2 0.7 0.3 -0.2 -0.2 0.6 0.5 0.3 -0.5 -0.2 -0.0 -0.7 -0.8 -0.4 0.2 0.2 -0.1 0.3 0.8 -0.6 0.4 -0.3 0.7 -0.9 0.1 -1.0 -0.0 -0.1 -0.2 0.3 -0.6 -0.1 0.3 -0.2 0.3 -0.0 0.1 -0.4 -0.6 -0.3 0.6 0.2 -0.2 -0.3 0.6 0.4 -0.0 0.3 0.0 0.6
