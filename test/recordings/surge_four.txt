0.6 0.7 0.0 -0.4 -0.5 0.0 -0.5 -0.7 0.1 0.1 0.3 -0.5 0.0 -0.0 -0.8 0.3 0.2 1.2 0.1 -0.1 0.6 0.1 0.5 -0.2 0.1 0.5 0.3 0.1 -0.5 0.2 0.0 0.4 0.1 0.5 -0.0 0.1 0.3 -0.5 -0.2 -0.3 1.0 -0.0 0.3 0.3 -0.1 -0.8 0.5 -0.2 0.4 -0.7 -0.2 0.6 0.7 -0.7 -0.7 -0.0 0.4 0.1 0.2 -0.5 0.3 0.6 -0.2 -0.7 -0.4 0.4 -0.9 -0.0 -0.5 -0.1 -0.1 0.0 0.8 0.2 0.7 -0.1 -0.2 0.2 -1.4 -0.0 0.1 -0.6 0.2 -0.3 -1.2 -0.1 -0.5 -0.3 -0.1 0.6 0.1 -0.0 0.2 -0.9 0.6 -0.5 0.2 -0.6 -0.5 -0.2 0.9 0.3 -0.3 -0.1 -0.6
-0.0 -0.3 0.4 -0.7 -0.2 -0.4 -0.4 0.4 0.1 0.3 0.6 0.6 -0.7 0.3 -0.9 -0.0 1.0 -0.1 -0.2 0.1 0.0 0.0 -0.4 0.5 0.4 -0.1 0.2 0.3 0.5 0.2 0.3 -0.1 -0.5 -0.2 0.5 0.5 0.1 -0.3 0.2 0.8 0.7 -0.3 -0.0 -0.7 -0.6 0.1 0.0 0.5 0.6 0.4 0.7 -0.3 -0.6 0.3 1.3 0.2 -0.6 0.1 0.7 -0.5 0.4 -0.3 0.6 0.4 0.2 1.0 -0.2 -0.3 0.9 -0.4 1.1 -0.0 -0.5 -0.0 0.1 0.1 -0.1 0.5 -1.2 -0.3 -0.1 0.9 -1.0 -0.2 -0.6 -0.3 0.3 0.2 0.7 -0.3 0.1 0.6 0.5 -0.2 0.6 -0.5 0.9 0.1 -0.1 0.1 0.4 0.9 -0.1 -0.2 0.3
-0.4 -0.8 0.4 -0.2 0.6 -0.5 -1.4 0.1 0.1 0.8 0.3 0.2 0.3 -0.2 0.0 -0.7 0.3 -0.4 -0.2 0.3 0.5 -0.5 1.0 -0.3 0.4 0.5 0.1 0.1 0.9 0.4 inf inf inf inf inf inf inf inf inf inf inf inf inf inf inf inf inf inf inf inf inf inf inf inf inf inf inf inf inf inf inf inf inf 249.7 246.0 242.1 238.8 235.5 231.4 226.9 221.9 217.1 212.7 207.3 202.1 197.6 193.4 189.5 186.8 181.7 179.8 177.2 175.8 175.6 175.7 176.0 177.4 179.1 182.3 185.6 187.5 190.5 192.6 194.1 195.4 195.1 194.2 192.7 191.6 188.1 184.5 181.0 175.6 172.1 166.6
161.2 156.5 153.2 148.5 145.9 144.1 142.9 142.5 143.2 144.1 146.3 149.7 152.5 155.5 160.3 162.1 166.6 170.0 172.8 174.3* 175.3* 176.2 175.4 174.5 170.8 169.6 165.7 162.7 158.4 154.1 149.2 145.5 141.4 138.4 135.7 133.4 133.8 133.0 132.3 135.2 136.3 139.8 143.0 146.7 151.1 154.7 158.0 162.2 165.4 168.5 169.0 169.5 170.0 169.7 167.3 165.0 162.7 158.9 155.1 150.5 146.3 142.5 138.9 135.5 133.2 131.3 130.2 129.8 129.3 129.8 131.8 132.8 134.5 135.7 138.1 139.9 141.7 143.6 144.8 146.9 148.4 148.1 148.7 147.8 148.1 147.6 144.7 143.6 142.5 140.0 137.8 134.7 133.7 132.5 131.4 129.8 128.5 128.1 127.8 129.2 132.1 134.0 136.4 141.3 143.7
149.2 152.4 156.6 160.2 162.9 165.7 166.7 167.3 167.0 165.8 164.5 162.9 159.8 156.6 153.4 148.4 144.2 139.4 136.4 134.5 131.2 129.1 128.3 127.0 128.1 129.3 131.1 135.4 138.8 142.0 146.2 149.6 154.2 158.0 161.6 164.2 165.6* 166.5 166.5 166.2 165.6 163.5 160.6 158.2 154.0 149.7 145.6 141.7 137.5 134.1 132.0 129.3 128.0 128.1 127.6 129.4 130.5 133.7 136.2 138.6 144.0 147.2 150.3 155.2 158.6 160.9 163.6 165.8 167.1 167.0 166.3 164.6 160.6 158.5 155.6 150.4 148.1 144.2 139.5 136.1 132.6 130.5 128.6 127.5 126.6 127.6 127.8 129.5 130.5 131.2 133.0 135.7 137.4 139.9 141.9 143.1 143.6 144.9 146.5 146.0 146.9 145.8 145.2 143.3 142.1
139.0 138.4 136.8 134.1 132.2 130.9 129.4 127.8 127.7 126.1 127.4 126.9 128.6 131.9 133.6 136.6 141.1 144.5 148.4 152.5 156.0 159.0 161.6 164.8 164.9 166.1 164.5 164.3 161.4 159.2 156.6 152.4 147.8 144.6 140.9 137.5 133.4 130.9 128.8 126.5 126.5 126.2 127.7 129.0 131.3 133.1 137.7 141.3 144.9 149.0 152.4 156.6 159.9 162.4 163.6* 165.7 165.6 164.1 163.2 160.4 158.5 155.7 152.4 147.7 143.0 139.9 137.1 133.2 131.0 128.6 127.6 126.5 126.0 127.5 130.2 131.1 133.4 138.8 141.7 145.1 149.0 152.2 156.8 159.5 161.5 163.3 164.3 165.2 164.0 163.4 160.2 157.6 154.5 150.8 147.2 143.8 140.0 135.3 133.2 129.9 128.6 126.4 125.4 126.3 126.7
127.0 128.4 130.0 131.8 132.6 134.8 137.4 139.3 140.6 141.5 144.2 144.2 144.3 145.7 145.2 144.5 143.3 141.9 139.5 138.2 136.4 134.6 132.6 130.0 128.6 127.4 126.4 125.4 124.6 125.1 126.7 128.3 130.9 132.6 136.7 141.0 143.4 147.7 151.2 156.0 158.4 160.5 162.6 163.5 164.3 163.9 162.5 160.2 157.8 154.7 151.3 146.0 143.2 139.2 135.7 132.2 129.5 127.6 126.0 125.3 124.7 125.5 127.3 129.0 132.5 135.6 138.8 142.5 147.1 150.8 155.6 158.0 159.6 161.6* 162.5 163.0 162.8 161.8 159.7 157.9 154.8 152.0 146.6 143.7 139.4 135.1 132.4 128.9 127.4 127.2 125.6 125.8 126.1 126.1 129.2 131.8 135.1 137.9 141.2 147.1 150.4 153.4 156.2 159.1 160.4
162.9 163.0 162.7 161.6 160.1 157.8 154.7 152.0 148.0 144.0 139.8 137.1 133.7 130.5 126.8 125.7 125.3 124.5 125.3 125.0 126.6 127.7 127.7 130.5 132.4 134.1 135.8 138.9 139.6 141.5 141.5 141.9 143.1 143.6 142.7 142.6 141.6 139.6 138.2 136.1 135.1 133.6 131.1 128.8 127.1 126.0 125.6 124.1 124.9 123.7 125.2 127.5 130.0 131.7 135.6 140.0 143.1 145.2 150.1 154.5 155.7 159.2 159.5 162.5 161.7 162.1 161.0 157.4 155.6 153.5 149.2 146.3 142.0 139.4 134.8 131.3 129.3 127.2 124.9 124.1 124.0 124.1 125.0 127.8 129.9 132.5 137.0 140.5 144.1 147.4 151.2 154.8 157.4 158.9 160.3* 161.7 161.6 161.2 158.8 157.7 155.4 151.8 147.9 144.6 139.7
136.4 134.2 129.2 126.9 125.9 123.8 123.2 123.0 125.3 125.7 128.1 130.1 134.6 137.8 141.7 146.0 149.0 151.6 154.7 157.7 160.2 160.1 161.1 160.8 160.2 157.7 156.0 153.3 149.6 146.0 142.6 138.8 135.5 131.0 129.3 126.2 124.0 123.2 122.5 123.2 124.3 123.6 125.3 127.8 128.9 131.2 132.0 134.5 135.0 137.5 139.7 141.0 142.1 141.7 141.4 141.4 140.0 140.6 139.3 136.7 136.4 133.0 132.1 129.5 127.3 126.8 124.6 124.7 122.8 122.9 122.5 123.4 124.3 127.0 129.5 132.2 135.5 140.2 142.5 146.3 150.4 153.1 155.0 157.8 159.2 159.7 160.3 159.0 158.0 155.5 154.3 150.3 147.2 143.5 140.0 135.9 132.9 129.5 125.5 124.8 122.6 123.0 122.6 123.0 123.3
125.6 128.7 132.2 135.1 140.4 143.3 146.6 149.6 153.0 155.6 157.5* 159.1* 160.2 158.8 159.1 158.0 154.7 152.6 149.4 145.6 143.0 138.6 135.8 132.0 128.6 126.3 124.0 122.0 122.8 122.4 123.5 123.5 127.0 129.5 132.2 134.6 139.3 142.6 146.4 149.9 152.4 155.3 157.4 159.4 159.3 160.4 157.9 156.9 155.5 151.4 149.4 145.8 141.7 138.2 135.5 131.1 128.5 126.0 124.4 121.4 121.0 121.1 122.0 123.2 124.3 125.1 127.5 128.4 130.5 131.6 134.2 135.1 137.5 138.7 140.1 139.7 139.6 140.6 139.9 138.8 137.3 137.1 134.2 133.2 132.2 129.7 128.2 126.6 125.1 124.0 122.8 121.6 120.8 121.3 121.8 123.7 126.1 128.5 130.7 134.5 138.0 141.4 145.8 148.8 151.7
153.5 154.9 157.2 158.9 158.3 157.7 156.3 154.7 151.9 149.8 145.5 141.9 139.1 135.2 131.7 128.6 125.6 123.7 122.3 121.2 120.1 122.3 122.6 124.5 127.0 129.7 132.9 136.8 140.9 143.9 147.7 149.8 153.6 154.8 157.3* 157.4 157.7 156.9 155.7 154.4 151.6 149.1 146.6 142.1 138.7 135.2 131.5 128.7 126.1 124.2 121.6 120.9 120.6 121.6 121.6 123.9 126.4 129.1 131.6 134.9 138.1 142.3 145.9 148.4 152.4 154.4 155.9 156.9 157.8 157.1 156.6 154.5 153.0 149.0 146.2 144.2 140.3 137.0 132.3 129.8 127.0 124.5 122.1 121.7 120.6 119.7 122.0 121.6 123.1 123.5 124.8 127.4 129.1 130.1 132.3 133.2 134.3 137.1 137.0 138.6 139.1 138.8 139.0 137.7 136.7
135.3 134.1 132.4 130.0 128.7 126.7 126.6 124.3 122.0 121.6 119.6 120.1 120.9 120.5 122.2 123.2 125.9 128.7 130.6 134.7 139.5 141.7 146.1 149.5 151.3 154.1 155.4 156.0 156.9 156.5 154.8 153.5 150.8 148.6 145.7 141.9 137.9 135.6 132.5 128.2 125.8 123.0 120.2 121.3 119.8 119.0 121.1 122.3 124.6 126.8 129.7 133.4 136.0 139.8 142.6 145.8 149.4 152.0 153.1 155.5* 156.5 155.5 155.4 155.2 152.0 150.4 147.6 144.1 140.7 137.4 133.7 130.3 126.4 124.6 121.9 121.4 120.7 119.8 118.5 121.1 122.2 123.8 126.4 130.6 133.1 136.8 140.4 144.2 145.6 150.3 151.7 153.7 155.4 155.9 154.4 155.1 153.3 150.9 148.6 145.2 143.1 140.0 135.4 132.0 128.3
125.7 123.0 121.4 120.8 119.6 119.4 118.7 120.1 120.2 121.3 123.4 124.6 127.5 128.1 129.6 131.8 132.4 134.6 136.2 136.2 136.5 137.5 136.3 136.6 135.4 134.7 132.9 132.1 130.4 129.3 126.5 125.2 122.5 121.5 120.8 119.0 118.9 118.2 118.8 119.5 120.2 122.5 124.3 127.4 130.7 134.1 137.6 141.5 143.6 146.9 148.7 152.2 152.9 154.1 154.5 154.7 153.4 151.8 149.9 147.1 144.2 140.5 137.3 133.5 131.1 128.0 125.0 122.4 120.0 119.3 117.5 117.0 118.3 120.8 122.0 125.0 126.7 130.7 134.3 137.4 140.5 144.1 146.4 150.1 150.8 152.6* 154.0 153.9 154.9 153.4 151.2 150.3 147.5 143.7 141.4 137.8 133.5 130.1 127.4 124.9 122.7 120.8 118.4 117.1 117.0
119.2 120.2 122.0 123.7 126.5 129.8 133.1 136.3 139.2 142.2 146.0 148.5 151.4 151.8 152.4 152.9 153.6 153.6 151.1 148.9 146.9 144.6 141.1 137.7 134.2 130.3 127.3 124.6 122.8 118.8 118.2 117.8 117.4 117.6 118.1 118.6 120.4 122.2 122.8 124.8 126.9 127.7 129.6 130.5 133.3 134.5 134.4 136.0 135.7 134.3 135.1 134.3 133.5 132.4 130.4 129.6 127.5 126.6 123.9 121.1 121.8 119.9 117.6 117.5 116.9 117.6 117.1 118.9 119.6 122.4 124.2 126.8 130.9 133.8 137.5 139.7 -0.5 -0.2 1.0 0.2 -0.8 -1.6 0.9 0.2 -0.6 0.5 0.4 1.1 0.1 -0.2 0.4 -0.7 -0.2 -0.5 -0.3 -0.6 -0.7 -0.6 0.2 0.0 -0.0 0.2 0.4 0.2 1.0
0.1 0.2 -0.2 0.5 0.7 -1.5 0.4 -0.5 0.2 0.0 -0.6 -0.7 -0.1 1.3 -0.6 -0.2 -0.1 -0.1 0.6 1.0 -0.0 0.2 -0.2 0.8 -0.0 0.3 -0.1 0.6 -0.0 -0.4 1.0 -1.0 0.1 -0.2 -0.5 1.0 0.2 -0.2 -0.4 0.2 -0.0 -0.1 -0.3 0.8 0.1 -0.1 -0.6 -0.4 0.4 -0.4 0.3 -0.1 0.2 0.2 -0.2 -0.1 -0.0 0.3 1.2 0.4 -0.7 1.1 -0.1 -0.3 0.1 -0.0 0.1 -0.0 -0.0 0.6 0.8 0.0 0.8 0.5 0.6 0.1 0.1 0.4 -0.5 0.0 -0.6 0.5 0.1 0.3 -0.2 -0.4 0.5 -0.2 -0.1 0.0 0.2 0.0 -0.5 -0.5 0.5 -0.2 -0.1 -0.4 0.5 0.2 -0.3 -0.9 0.9 -0.3 -0.6
-0.2 -0.6 -0.0 -0.3 -0.6 0.3 -0.4 -0.9 0.2 -0.3 -0.5 -0.8 -0.4 -0.3 -0.2 -0.3 0.6 0.5 0.2 0.3 -0.2 -0.7 0.3 0.7 -0.3 -0.3 -0.3 -0.7 0.3 -0.5 0.7 0.8 0.0 -0.0 -0.4 0.5 0.0 -0.7 -0.5 0.2 -0.2 0.2 0.1 0.7 -0.0 0.5 0.6 0.7 -0.2 0.1 1.3 -0.1 -0.3 0.1 -0.6 -0.4 -0.2 -0.1 0.5 -0.5 -0.1 0.1 -0.1 0.4 1.1 -0.5 -0.4 -0.3 -0.3 -0.3 0.2 0.9 1.2 -0.0 -1.0 0.8 0.0 -0.2 0.5 -0.1 -0.1 -0.4 0.5 0.4 -0.4 -0.3 0.6 -0.4 -0.2 -0.4 -0.1 0.4 0.0 0.5 0.3 -1.0 -0.0 -0.0 -0.8 0.4 -0.0 -0.3 0.3 0.5 0.4
