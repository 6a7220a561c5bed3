0.0 0.6 -0.5 0.5 -0.1 -0.1 0.9 0.1 -0.0 0.4 0.6 -0.0 0.3 -0.5 -0.2 -0.2 -0.7 -0.8 -0.8 -0.1 -0.1 -0.2 0.0 -0.7 -0.0 0.1 0.4 -0.4 -0.2 -1.0 -0.3 -1.1 -0.7 0.6 -1.1 0.4 0.2 -0.2 0.2 0.3 0.5 -0.1 -0.3 -0.3 -0.5 -0.0 -0.4 0.5 -0.9 -0.5 -0.5 -1.0 1.0 -1.2 -0.1 -0.3 0.8 -1.0 0.5 -0.4 -0.1 -0.3 0.3 -0.6 -0.0 0.2 0.9 -1.2 0.8 0.5 -0.2 0.2 -0.2 0.8 0.1 -0.1 -0.1 -0.1 -0.1 -0.4 1.0 -1.0 -1.8 -0.1 -0.1 0.2 -0.1 -0.1 0.2 0.5 -0.2 -0.2 1.0 0.3 -0.5 1.2 0.4 -0.3 -0.6 0.1 -0.4 -0.5 -0.6 -0.3 0.6
-0.2 -0.7 0.3 0.0 0.4 0.6 -0.1 -0.1 -0.0 -0.6 0.3 0.7 0.1 -0.1 -0.1 -0.4 -0.4 -0.2 -0.4 -0.2 -0.8 0.2 0.0 -0.6 -1.1 -0.0 0.6 -0.4 -0.2 -0.3 0.3 -0.5 0.5 -0.2 0.5 0.0 -0.1 -0.7 -0.3 -0.1 0.3 0.1 -0.3 0.2 0.5 -0.1 -0.2 -0.2 0.4 0.3 -0.5 0.2 -0.2 -0.4 0.6 0.4 -0.4 0.0 0.3 -0.3 -0.1 0.3 -0.9 0.2 0.4 0.3 -0.7 0.2 -0.4 0.3 0.3 0.1 -0.4 -0.3 0.4 -0.4 0.2 0.3 -0.1 1.2 0.0 1.1 -1.0 -1.1 0.5 0.3 -0.2 -0.0 -1.0 -0.3 -0.5 -0.1 0.4 0.0 0.2 -0.3 -0.2 0.1 -0.1 0.6 -0.4 0.9 -0.5 0.5 -0.4
0.8 0.1 0.2 0.4 -0.3 -0.5 -1.0 0.6 -0.3 -0.3 -0.0 1.0 -0.9 0.1 -0.2 0.3 -0.9 -0.2 0.4 0.8 0.8 -0.4 0.0 -0.1 -0.7 -0.7 0.4 0.1 -0.1 0.6 inf inf inf inf inf inf inf inf inf inf inf inf inf inf inf inf inf inf inf inf inf inf inf inf inf inf inf inf inf inf inf inf inf inf inf* inf inf inf 249.6 244.7 237.8 232.0 225.9 218.8 210.7 205.4 199.1 192.6 188.4 182.8 179.8 177.8 176.1 174.8 172.8 172.1 173.1 172.5 173.6 173.6 175.4 175.9 176.2 176.1 176.0 175.4 174.9 173.7 172.2 169.8 168.7 165.4 163.3 160.4 156.5
153.3 152.1 148.8 146.9 145.0 143.8 142.2 142.4 142.7 144.3 145.2 149.4 152.4 154.9 159.0 163.1 166.9 169.7 173.0 174.3* 175.0* 175.6 175.9 173.9 172.6 170.0 166.4 162.8 158.0 153.7 149.1 145.0 140.8 138.0 135.2 133.2 132.9 132.9 133.1 135.5 137.5 140.4 143.0 146.3 151.2 155.1 159.1 162.4 165.8 167.4 169.6 169.7 169.0 169.1 168.5 164.6 162.9 158.5 154.8 150.9 146.8 142.2 139.0 135.9 133.4 130.7 130.7 130.5 131.3 130.7 133.5 135.3 139.7 143.5 146.6 150.4 155.2 159.1 161.7 164.6 165.5* 167.6 168.4 168.0 167.5 164.1 160.8 158.9 154.6 151.1 147.2 143.1 139.7 136.3 131.9 130.5 130.1 128.3 129.0 129.0 129.7 132.0 133.2 134.4 136.9
137.8 140.1 142.8 144.0 144.9 146.8 147.6 148.4 148.2 147.2 146.2 145.2 143.6 142.7 140.8 138.7 136.2 133.9 132.7 130.5 129.5 127.7 127.8 128.6 128.0 129.3 132.1 135.8 139.1 141.9 145.8 150.0 153.5 157.6 160.7 162.7 165.1* 166.4 166.5 166.0 165.7 164.2 160.4 157.1 153.9 149.6 145.3 142.4 137.4 134.2 131.5 129.2 128.1 127.8 128.4 129.0 130.5 132.3 136.0 139.0 143.3 147.8 151.4 155.0 158.2 161.5 163.9 165.0 166.1 166.9 164.8 163.9 161.2 159.7 155.8 152.0 148.0 143.9 140.0 135.5 133.2 130.8 127.9 127.9 127.5 126.9 128.7 130.8 133.3 137.0 139.8 144.2 148.4 152.6 155.9 159.1 162.3 163.1* 165.9* 165.9 165.2 164.6 162.1 159.5 157.3
153.6 150.5 145.7 141.5 137.9 135.8 132.0 129.3 127.4 126.4 126.8 127.4 128.5 129.6 130.6 131.7 133.5 134.7 137.3 140.0 141.4 143.3 143.7 145.8 146.1 146.1 146.1 144.2 144.0 142.6 142.3 139.5 137.4 136.1 133.2 132.6 129.8 128.7 127.2 127.3 125.4 127.0 127.1 129.1 130.8 134.4 137.8 141.7 145.5 149.6 153.6 156.4 159.0 161.4 164.2* 164.7 165.7 164.6 162.8 161.7 159.5 155.3 151.3 147.4 144.4 139.7 136.2 133.5 130.4 128.3 126.5 125.9 126.4 127.4 129.3 131.1 134.5 138.0 141.5 145.7 149.8 153.1 156.5 158.9 162.0 163.5 164.4 164.3 164.4 164.0 160.9 158.0 154.9 150.8 147.3 143.0 139.1 135.9 132.7 129.8 127.4 126.6 125.3 126.4 126.8
128.7 131.5 134.3 136.8 141.1 145.2 148.4 151.5 156.0 159.0 161.6 163.1* 164.1 164.4 164.4 162.6 160.5 157.3 154.9 150.6 147.3 141.9 139.3 135.5 132.1 130.3 127.7 126.1 125.2 126.5 126.4 127.2 127.6 130.1 131.4 132.9 134.9 136.0 139.0 139.8 142.3 142.8 143.6 144.6 144.7 143.7 143.6 142.9 141.2 139.1 137.9 135.6 133.8 132.2 130.4 128.6 126.5 126.5 125.4 125.0 125.3 127.0 127.0 129.1 133.1 135.6 140.3 143.0 147.1 151.5 155.0 157.8 160.3 161.8* 162.8 163.3 163.6 162.2 160.0 157.6 154.8 151.6 147.2 143.3 139.7 137.2 132.7 130.3 126.7 126.2 124.3 124.3 125.2 126.8 129.1 131.9 135.0 138.2 143.5 146.2 150.1 154.3 156.9 159.3 161.2
163.3 162.4 162.3 161.9 159.1 157.4 155.4 151.3 147.9 144.4 139.6 136.6 132.8 129.6 127.5 125.8 124.6 124.1 125.4 126.6 128.2 130.4 133.0 136.5 140.1 144.5 148.7 152.2 155.0 157.6 160.1 161.6* 162.7 163.2 161.4 161.4 157.2 154.6 151.6 148.3 144.9 142.2 137.1 134.5 130.6 128.2 125.6 125.9 124.1 123.9 125.8 125.5 126.8 127.9 129.2 130.7 133.2 136.0 137.2 138.6 140.7 140.9 143.0 142.8 142.6 143.2 142.5 141.2 140.2 139.1 137.6 134.7 131.9 132.3 129.3 127.6 126.6 125.0 124.9 123.3 123.7 123.7 126.4 127.4 130.7 133.9 136.0 140.2 144.4 147.8 151.2 154.9 157.6 159.0 160.7* 161.9 161.6 160.9 158.8 158.1 154.4 151.5 147.8 144.1 140.4
136.2 133.3 130.7 127.7 125.8 124.3 123.5 124.5 124.1 126.2 128.8 131.2 133.7 137.2 142.3 144.8 148.9 152.5 155.3 156.8 158.6 160.7 160.8 160.8 159.9 158.2 155.1 152.1 150.1 145.7 141.7 137.5 135.2 131.0 128.2 126.6 124.7 123.7 122.5 122.1 124.1 126.2 128.5 132.2 135.2 138.1 142.6 146.0 149.4 153.4 154.8 158.4 160.1* 159.5 160.6 160.1 158.4 156.8 154.1 151.6 147.9 143.5 141.4 137.5 133.1 130.8 128.6 124.6 123.6 122.7 123.0 122.9 123.0 125.3 125.8 127.8 130.3 130.6 132.6 135.1 136.3 138.1 139.2 141.7 141.3 141.5 141.5 141.2 139.5 139.2 138.4 135.9 134.8 132.9 130.8 130.5 127.8 126.1 124.2 123.6 122.7 122.4 122.6 124.4 125.3
127.5 130.0 133.8 135.4 138.7 143.2 146.8 150.1 152.8 156.1 158.6* 159.2* 159.7 160.3 158.8 157.3 155.5 151.6 150.5 146.1 142.8 139.0 135.4 131.1 129.6 126.5 124.3 124.4 121.5 122.5 122.9 123.7 127.5 128.4 132.3 135.6 139.3 142.5 147.2 150.0 152.2 154.8 157.5 158.1 159.6 159.4 158.2 156.0 154.2 152.4 148.8 146.6 141.8 138.5 135.1 131.4 128.5 126.3 123.7 122.6 121.6 122.8 122.7 124.5 124.6 128.5 131.2 135.2 138.6 141.9 145.9 149.8 152.9 154.6 157.4* 157.9* 159.2 158.4 158.6 157.8 154.4 152.5 148.1 145.1 143.2 138.2 134.9 130.4 128.2 125.2 124.2 121.9 122.7 120.9 121.9 121.4 123.2 125.3 126.1 127.2 129.9 131.9 133.4 135.4 135.7
138.6 139.1 138.4 140.7 139.6 139.7 137.8 137.5 135.6 135.4 133.2 131.1 129.5 128.5 125.8 125.0 122.8 121.5 121.3 121.0 121.1 122.1 122.6 124.6 127.6 130.3 133.3 137.0 139.4 143.8 146.6 150.3 153.6 154.5 157.4* 157.5 157.9 157.3 156.7 154.2 151.1 149.4 145.9 142.8 139.2 134.7 132.0 128.8 125.9 123.7 122.2 120.7 120.6 121.5 121.6 123.7 125.6 128.3 131.8 135.5 139.7 142.4 146.5 149.4 152.0 152.7 156.1 157.2 157.0 157.3 157.1 154.1 152.3 150.3 145.8 142.8 139.9 136.6 133.3 129.8 127.6 124.3 121.5 120.8 120.7 120.6 120.3 122.9 124.4 127.2 131.1 133.6 136.8 140.7 143.9 148.5 150.9 153.4 154.6* 156.0* 157.1 155.9 156.9 154.4 153.1
150.8 147.3 144.6 141.2 138.3 134.0 131.3 127.6 124.6 123.0 120.8 120.3 120.3 120.8 120.9 120.9 123.5 124.3 125.6 127.1 129.5 131.2 133.0 134.2 136.3 136.6 137.7 138.1 138.7 137.7 137.4 136.6 135.3 133.9 132.1 131.4 130.0 127.0 126.1 123.6 122.3 121.3 120.6 120.2 118.7 119.1 120.6 121.8 125.0 126.3 129.1 133.3 134.8 138.7 144.5 146.1 149.4 151.8 153.4 155.2* 155.4 156.6 155.9 154.7 152.0 149.1 147.0 143.5 140.8 136.3 133.1 130.3 127.4 124.5 121.6 120.3 120.6 119.7 119.2 121.5 122.1 124.4 126.6 130.8 133.4 136.8 139.9 143.1 147.0 149.7 152.8 153.4 154.9 156.2 156.0 154.5 154.1 151.6 149.3 146.1 143.2 139.0 135.6 132.8 129.2
126.2 124.0 121.5 120.1 118.0 118.7 119.8 120.1 122.1 124.7 127.2 130.8 134.0 137.1 141.2 143.8 146.7 150.0 152.4 153.7* 154.3 155.0 155.1 154.5 153.5 150.4 147.8 143.9 142.3 138.7 134.7 131.0 126.8 125.6 122.3 121.5 119.8 119.3 118.5 119.4 118.8 121.1 121.5 122.3 124.3 125.6 128.0 129.2 130.6 132.5 133.9 135.2 136.2 137.0 136.8 137.2 134.7 135.1 134.5 132.1 131.2 129.7 127.1 125.9 124.8 122.7 122.2 121.4 119.2 118.0 118.2 118.0 118.1 119.9 121.7 124.1 127.5 130.7 133.7 136.7 140.5 143.6 146.7 148.7 149.8 153.4* 153.7 154.1 154.0 153.0 151.4 150.2 146.9 144.0 140.2 137.2 134.0 130.3 127.4 123.9 122.1 119.5 118.5 117.6 118.0
119.0 119.8 121.0 123.8 127.0 129.9 133.1 135.7 139.4 142.6 145.7 148.7 150.7 152.2 153.7 153.5 153.4 152.8 150.6 148.8 146.0 143.3 140.5 137.1 133.9 130.6 126.7 125.3 122.6 119.3 118.1 117.4 117.6 118.3 119.1 119.5 124.4 126.0 129.0 131.5 135.3 139.1 141.7 145.5 147.7 150.7 151.7* 153.5* 152.5 154.0 152.7 151.0 149.8 146.7 144.4 141.4 138.1 135.2 131.5 128.8 125.0 122.1 120.2 118.4 116.8 117.2 116.7 117.6 118.3 119.2 120.2 122.3 123.8 126.1 127.5 129.2 -0.2 -0.2 -0.6 -0.4 0.4 -0.1 -0.1 -0.3 0.8 -0.0 0.6 -0.0 0.5 -0.5 -0.7 0.5 -0.2 0.1 0.4 0.3 0.1 -0.6 -0.3 0.0 0.3 0.3 0.2 -0.4 -0.0
0.5 -0.4 -0.3 0.4 0.8 0.2 0.0 -0.5 -0.1 -0.4 0.1 0.4 0.2 0.6 -0.5 -0.6 0.7 0.5 -0.5 0.1 -0.5 -0.0 0.2 0.5 -0.5 -0.6 0.3 -0.2 0.7 -0.6 -0.3 -1.4 0.6 0.7 0.2 -0.2 -1.0 -0.7 -0.3 0.9 0.4 -0.3 0.2 0.3 0.3 -0.5 -0.2 0.5 0.3 -0.2 1.2 0.1 -0.2 0.5 0.4 -0.1 0.9 0.5 0.0 0.4 0.3 -0.1 0.4 -0.3 -0.1 0.3 -0.6 -0.2 -0.5 0.4 -0.3 0.9 0.8 -0.3 0.1 -0.2 -0.0 0.3 0.7 1.1 0.9 -0.6 -0.2 -0.1 -0.2 0.1 0.3 -0.2 -0.3 1.2 0.3 1.1 -0.3 0.7 0.8 0.7 -0.4 0.3 -0.4 -0.6 -0.0 0.3 -0.1 -0.1 0.3
-0.3 0.2 0.4 0.3 0.3 -0.5 -0.1 -0.2 0.4 -0.9 0.1 -0.8 0.3 -0.3 0.0 0.5 0.9 -0.5 0.1 -1.0 -0.1 -0.3 0.3 -0.0 0.1 -0.5 -0.2 -0.5 0.0 -0.8 0.1 0.6 1.3 0.8 0.7 0.4 0.8 -0.0 0.2 -0.9 -0.2 0.6 -0.8 0.2 -0.0 -0.2 0.2 0.0 -0.5 -0.0 -0.9 0.8 -0.0 0.4 -0.4 0.9 0.5 0.2 0.1 0.2 -0.4 -0.1 -0.1 0.2 0.8 0.6 0.1 0.3 -0.1 -0.2 -0.8 -0.6 -0.6 -0.0 -0.1 0.2 0.6 0.3 -0.1 -0.2 -0.1 0.3 -0.4 -0.7 -0.1 0.5 0.6 0.3 -0.9 -0.1 0.4 0.5 0.9 -0.5 0.2 -0.8 -0.1 -0.2 0.4 0.1 -0.9 -0.1 0.2 0.7 -0.4
