0.2 -0.9 -0.4 0.0 0.7 0.0 -0.8 0.2 -0.6 0.6 -0.1 0.9 -0.1 -0.5 -0.7 -0.2 0.2 0.6 0.1 -0.4 0.3 -0.7 0.3 -0.4 0.7 0.5 0.2 -0.5 0.3 0.2 -0.3 -0.3 0.6 -0.2 0.2 0.7 -0.7 0.9 0.5 -0.3 -0.5 -0.6 0.5 -1.3 0.5 0.1 -0.3 -0.3 -0.2 -0.1 0.4 -0.4 0.5 0.5 -0.1 0.3 -0.3 0.0 0.2 1.0 -0.0 -0.1 0.0 -0.1 -0.5 0.9 -0.3 -0.3 -0.4 0.3 1.5 1.5 0.5 0.2 -0.0 -0.5 0.4 -0.0 1.0 -0.1 -0.5 -0.9 -0.9 0.3 0.2 -0.6 -0.8 0.1 -0.2 0.1 -0.0 -0.4 -0.9 0.1 0.0 0.1 0.5 0.5 -0.2 0.3 -1.1 0.3 -0.0 0.5 0.5
-0.5 -0.1 0.6 -0.3 0.0 -0.3 0.3 0.1 -0.4 -0.7 -1.1 0.4 -0.2 -0.4 -0.3 -0.5 0.3 0.3 -1.1 -0.0 0.1 -0.2 0.1 0.8 0.2 0.6 0.5 -0.8 0.9 0.1 -0.1 0.4 1.1 -0.4 -0.3 0.2 -0.9 -0.6 0.0 0.4 0.3 0.4 0.6 -0.2 -0.2 -0.2 -0.2 0.6 0.4 -1.0 0.2 -0.5 -0.6 0.7 0.7 0.6 0.3 0.9 -0.6 0.4 -0.3 -0.3 -0.8 0.8 0.9 0.5 -0.3 0.1 -0.5 -0.1 0.8 0.8 0.3 0.4 -0.1 0.2 -0.1 0.3 -0.3 0.5 -0.1 0.1 -0.1 0.8 0.5 -0.4 -0.5 0.3 0.1 -0.1 0.1 0.9 -0.0 0.7 -0.2 -0.1 0.2 -0.0 -0.2 -0.5 -0.2 -0.2 0.0 0.5 0.3
0.6 0.1 0.2 0.3 0.4 0.5 -0.3 0.2 0.1 0.6 0.4 -0.3 0.2 0.4 0.0 0.7 0.1 -0.6 0.2 0.4 -0.4 0.4 -1.4 1.0 -0.7 -0.2 -0.2 -0.7 0.2 -0.5 554.2 540.7 529.5 517.2 504.1 491.9* 480.1 466.9 454.5 441.5 428.3 415.1 402.3 388.7 375.7 362.6 349.6 338.4 327.4 317.6 307.1 297.4 290.7 283.8 277.2 272.0 267.7 264.1 262.1 259.0 257.6 256.2 255.9 255.2 254.6 254.3 253.7 251.2 250.2* 247.5 244.7 241.4 237.8 232.3 228.9 222.7 216.7 210.3 205.7 199.6 193.9 188.0 183.7 179.0 175.4 171.2 168.9 166.4 165.6 165.0 165.5 166.5 167.9 169.7 172.0 174.0 176.3 178.8 181.6 183.5 185.2 186.9* 185.6* 186.4 184.6
183.6 181.5 179.4 176.9 173.6 169.2 165.5 161.2 156.3 153.8 149.0 145.8 143.3 140.6 139.1 138.9 137.7 138.3 138.8 140.5 143.9 146.6 149.3 153.7 155.7 159.9 162.5 165.8 168.6 169.8 172.7* 172.8 173.1 172.6 171.7 169.2 166.8 164.8 161.2 157.5 154.1 150.9 145.8 141.5 139.3 135.7 134.1 132.0 131.4 131.9 131.1 131.2 133.0 135.1 137.4 141.3 144.3 148.1 151.5 154.3 157.2 160.1 162.8 164.5 165.4* 168.2 167.9 166.5 165.3 163.6 161.8 158.7 154.6 152.5 149.2 144.7 141.2 138.6 135.2 133.8 131.7 129.0 129.3 128.1 129.0 131.2 132.2 135.0 137.3 141.7 144.2 149.3 151.7 154.7 158.2 161.0 164.4 165.1* 167.4* 168.5 168.3 166.4 166.5 164.4 162.1
158.1 155.4 152.4 148.2 144.6 140.7 137.6 134.7 133.5 130.2 128.6 127.7 128.4 128.8 129.7 130.9 135.0 136.7 139.5 143.3 146.2 149.9 152.3 156.1 157.8 161.9 163.2* 164.3 165.1 164.3 164.4 163.1 161.7 158.5 155.8 152.9 149.8 146.2 142.9 139.9 136.5 133.8 131.2 128.7 128.5 127.4 127.6 127.7 130.6 132.2 133.9 137.2 140.7 144.7 147.4 151.4 153.9 157.4 160.3 162.6 164.0* 166.2 166.0 166.0 165.7 165.1 163.0 159.9 156.5 153.1 150.3 147.1 143.5 139.6 136.0 133.8 131.7 129.2 128.2 127.1 127.2 128.6 128.8 131.6 133.1 136.0 139.4 142.7 145.4 149.0 152.4 155.4 158.1 160.8 161.7* 163.9* 164.5 163.4 163.4 161.8 159.6 158.1 155.7 152.1 149.2
145.7 141.2 138.8 136.4 133.8 130.1 128.1 127.8 126.8 126.9 127.2 129.0 130.8 132.6 135.6 138.7 142.5 145.9 149.5 153.1 156.0 158.6 161.8 163.1* 164.0* 165.0 165.6 164.8 163.6 162.2 160.0 156.8 153.6 150.5 147.4 142.7 139.6 136.0 133.2 131.4 130.0 127.5 126.2 125.9 127.3 128.4 130.0 132.0 133.9 136.7 140.2 143.9 146.6 149.7 153.9 155.4 159.4 160.0 162.4* 162.7 163.8 162.6 161.9 160.6 158.1 155.1 152.6 149.3 146.5 141.2 140.3 137.6 133.7 130.7 128.7 127.0 125.9 126.7 125.1 126.7 128.6 130.0 134.0 135.9 139.4 142.6 146.2 149.4 153.8 155.8 158.5 161.5 162.3* 165.0 164.4 164.4 164.6 161.6 161.3 157.6 154.7 152.3 149.3 144.9 141.5
138.0 134.8 132.2 129.7 127.4 126.0 124.6 125.9 126.0 127.5 129.4 131.4 134.3 137.0 140.6 143.3 146.4 150.3 152.4 156.3 157.8 159.6 161.6* 162.9 161.6 161.5 161.1 160.4 156.0 154.3 151.3 147.9 146.3 142.0 138.7 135.3 133.3 130.5 128.0 126.4 125.9 125.3 125.1 126.2 127.6 130.6 131.7 135.7 138.6 141.9 145.2 149.5 152.0 155.9 158.2 160.2 161.6* 163.0 163.7 164.0 162.2 161.1 159.1 156.9 153.5 151.7 148.6 143.6 141.6 137.3 134.7 132.3 129.1 127.7 125.8 125.2 124.7 125.6 126.5 128.6 130.2 131.9 135.2 139.4 141.5 145.4 148.0 151.6 154.9 157.7 158.0 159.6* 160.5 160.9 160.9 160.0 159.2 157.0 154.3 151.6 148.7 145.8 143.0 138.6 136.1
132.9 130.0 128.2 126.0 126.7 125.0 124.5 125.4 126.3 128.2 130.5 133.0 135.9 140.4 143.1 146.9 149.7 152.8 155.6 159.6 160.8 162.1* 162.5 162.5 162.5 161.7 158.9 157.0 155.3 152.0 148.6 144.8 141.1 138.0 134.9 132.3 129.9 127.7 126.2 124.5 125.1 124.5 125.3 126.5 127.6 131.0 133.6 136.4 139.1 141.8 145.8 148.7 152.7 153.8 156.2 157.8* 159.0* 159.5 160.0 159.8 159.8 158.1 155.8 152.1 150.1 147.2 143.9 140.0 137.7 134.0 131.0 129.8 127.3 125.5 125.0 123.7 123.1 125.5 126.1 128.1 130.3 134.2 136.3 139.2 142.1 146.3 148.8 152.7 155.6 158.4 159.6* 160.0* 160.2 161.7 161.4 159.2 159.3 156.4 154.7 150.2 146.9 144.9 141.4 136.8 134.7
131.7 128.9 126.3 124.8 123.7 123.4 123.6 125.0 124.9 128.5 129.2 132.4 134.4 138.5 140.7 145.7 147.7 151.1 153.3 155.0 157.1 158.9* 159.7 158.5 159.4 157.3 157.4 155.0 152.1 149.4 146.2 143.2 140.3 136.8 134.1 130.9 129.1 125.4 124.8 123.9 123.3 123.9 123.6 124.6 126.8 128.8 132.1 134.7 137.3 140.3 145.5 147.4 151.5 153.5 155.9 158.1 158.5* 159.9 160.8 159.8 159.0 157.4 156.9 153.7 149.9 147.2 144.6 141.2 138.3 134.5 132.0 128.9 126.7 124.9 123.7 122.4 123.3 123.7 124.3 126.1 127.3 130.3 132.7 135.4 139.1 141.5 144.7 148.3 151.2 153.1 154.9 157.0* 157.9 158.3 157.8 156.7 156.1 155.1 152.6 149.8 147.0 144.9 141.0 138.2 134.3
131.7 129.2 126.9 125.8 123.4 122.6 122.5 121.9 123.3 125.2 126.5 129.6 132.4 134.9 138.2 141.4 145.5 148.2 150.6 152.8 155.1 156.6* 159.0* 159.2 160.4 159.4 158.5 156.9 154.9 152.6 149.3 146.2 143.0 140.3 135.8 132.5 129.0 128.6 125.7 124.7 123.5 122.4 122.0 121.9 123.3 125.1 126.9 129.6 132.1 136.0 138.0 141.5 144.4 147.5 150.2 152.6 154.6 155.3* 156.7 157.3 158.6 156.0 155.0 154.0 151.0 149.7 145.6 142.6 141.0 137.0 133.9 130.7 129.1 125.9 123.5 122.9 121.1 121.9 121.5 123.4 123.2 125.7 127.5 129.7 132.9 136.8 139.6 143.7 146.5 149.8 152.3 154.5 156.3 158.1* 157.9 159.2 158.6 157.4 156.6 154.2 150.8 149.2 146.1 143.2 139.5
136.7 132.6 129.7 127.3 124.5 124.0 122.6 121.3 121.2 122.0 121.9 124.2 126.0 127.6 130.7 133.0 135.6 139.9 141.9 144.3 147.8 150.2 152.8 153.9* 155.9* 156.2 156.4 155.9 155.4 152.9 151.2 148.7 146.9 144.4 141.7 137.7 134.1 131.9 128.5 126.7 124.1 123.0 121.6 120.8 121.2 121.8 122.7 123.1 126.1 128.6 131.9 133.8 137.2 141.7 143.8 146.5 149.6 151.6 154.5 155.9* 157.7* 157.4 158.0 158.0 155.8 155.4 151.8 149.9 146.6 144.3 140.2 137.2 133.7 131.6 128.5 126.2 123.3 121.7 120.7 120.7 120.1 120.6 121.9 123.8 125.6 127.8 129.5 133.1 135.3 139.1 142.1 143.8 146.8 150.2 151.8 153.8* 154.2* 155.2 155.0 155.5 153.5 152.3 149.1 147.3 145.6
143.5 139.3 137.3 134.8 130.0 128.2 125.2 123.7 121.7 121.1 119.4 120.5 120.3 121.8 122.5 125.8 127.8 130.3 133.4 135.7 138.5 141.6 144.4 148.1 150.5 151.7 154.1* 156.0* 156.0 155.8 156.0 155.3 153.6 151.7 150.0 147.5 143.9 140.4 137.3 133.2 130.5 128.1 125.9 122.9 122.1 120.9 120.4 119.5 119.8 120.6 122.0 123.5 125.8 128.8 131.5 134.0 137.0 140.2 142.5 145.1 147.9 150.0 152.0 153.6* 154.2 155.0 154.0 153.8 152.3 149.9 148.1 145.2 141.9 140.6 136.9 134.8 130.3 128.1 126.3 123.9 122.6 121.1 119.1 118.7 120.1 119.8 121.5 122.6 125.3 127.7 130.4 133.7 136.1 140.6 142.9 145.5 148.5 150.4 152.2 153.7* 155.3 156.1 156.4 155.0 153.8
151.3 150.2 146.8 145.7 142.2 138.2 136.4 131.6 129.6 127.1 124.7 122.1 121.4 119.2 118.5 118.2 119.0 119.3 121.5 123.3 126.0 128.3 131.0 133.6 137.3 139.8 142.5 146.2 147.6 149.6 150.8* 152.9* 152.7 154.4 153.0 151.9 150.4 150.1 147.1 144.3 141.8 139.6 135.5 133.0 129.6 126.6 125.3 122.7 120.5 119.5 118.7 119.5 118.7 119.4 120.4 122.3 124.6 127.2 128.5 132.4 135.6 139.0 141.2 144.4 147.4 149.7 151.2 152.3* 154.1 154.8 154.9 154.2 153.4 150.7 149.6 146.1 144.1 141.3 138.3 135.2 132.5 128.8 126.5 123.4 122.2 120.6 119.4 119.1 117.5 118.3 118.8 121.1 122.0 124.7 127.2 128.9 133.0 135.7 137.8 141.1 143.6 146.9 148.3 150.5 151.3*
152.3 151.9 151.9 151.9 150.3 148.5 146.5 143.9 141.9 138.9 135.8 133.2 130.3 127.7 124.2 122.7 120.0 119.7 118.2 118.4 117.7 118.2 119.4 121.2 122.8 124.9 127.1 129.6 134.1 136.1 137.5 142.2 145.6 147.9 149.5 150.9 152.6* 153.2 153.6 153.4 152.3 150.9 149.6 146.9 144.9 142.5 138.5 136.7 132.7 131.0 127.4 124.6 123.2 120.2 118.5 118.5 117.1 116.9 117.8 118.8 120.3 122.3 124.2 126.7 130.3 131.6 136.2 137.5 140.6 144.7 146.1 147.9 149.6 150.0* 150.6 151.5 0.5 -0.5 0.1 0.1 0.2 -0.3 0.2 -0.2 -0.6 -0.5 0.4 -0.3 -0.9 0.6 -0.2 -0.4 0.2 -0.4 -0.0 0.7 -0.0 -0.8 0.0 0.0 -0.4 -0.3 -0.8 -0.3 0.5
-0.1 -0.1 -0.1 -0.5 -0.5 0.7 0.0 0.0 -0.4 -0.1 0.4 -0.2 0.2 -0.4 0.4 -0.8 0.2 -0.8 1.0 -0.5 -0.7 -0.8 0.0 0.2 0.3 -0.6 -0.0 -0.1 0.3 0.8 0.5 0.8 0.8 -0.3 0.5 0.5 0.1 -0.1 -0.2 0.1 0.2 -0.2 0.5 -0.7 0.4 -1.2 0.1 -0.2 0.1 -0.4 0.4 -0.1 -0.1 0.6 -0.6 0.4 -0.5 0.2 -1.3 -0.6 -0.8 0.3 -0.1 -0.4 0.3 0.6 -0.4 0.1 -0.5 -0.0 -0.5 0.2 0.6 -0.4 0.7 -0.5 -0.4 0.1 -0.3 -0.7 0.2 0.1 0.4 -0.1 1.0 0.0 0.7 -0.1 0.1 -0.4 -0.4 0.5 0.4 0.2 -0.3 -0.3 -0.8 -1.0 1.3 -0.0 -0.4 0.5 -0.2 0.2 0.5
0.0 0.0 -0.4 -0.2 0.1 -0.0 1.1 0.5 -1.2 -0.3 -0.1 -0.3 -0.2 -0.1 0.4 -0.2 -0.8 -0.1 1.0 0.2 -0.2 0.6 0.3 0.8 1.9 0.3 0.7 0.6 0.4 -0.1 0.4 -0.4 0.1 -0.4 -0.9 -0.1 0.5 -1.0 0.1 0.3 0.2 0.5 1.0 -0.3 0.8 0.7 -0.8 -0.4 0.2 -0.2 0.5 0.3 -0.3 0.9 -0.3 0.2 0.3 -0.2 -0.3 0.5 0.1 -0.4 0.2 -0.6 -0.4 0.6 -0.3 0.0 -0.2 -0.3 -0.5 0.0 0.1 0.3 -0.1 0.3 0.3 0.3 0.6 -0.4 0.0 -0.9 0.1 -1.2 -0.0 0.0 -0.4 -0.4 -0.0 0.1 0.2 0.0 -0.3 0.2 -0.1 -0.2 -0.4 0.4 0.5 -0.1 -0.4 -0.1 0.3 -0.3 -0.4
