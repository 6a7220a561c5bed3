0.4 0.4 0.0 -0.2 -0.3 0.0 -0.3 -0.4 0.1 0.0 0.2 -0.3 0.0 -0.0 -0.5 0.2 0.1 0.7 0.1 -0.0 0.4 0.1 0.3 -0.1 0.1 0.3 0.2 0.0 -0.3 0.1 0.0 0.2 0.1 0.3 -0.0 0.1 0.2 -0.3 -0.1 -0.2 0.6 -0.0 0.2 0.2 -0.1 -0.5 0.3 -0.1 0.2 -0.4 -0.1 0.4 0.4 -0.4 -0.4 -0.0 0.2 0.0 0.1 -0.3 0.2 0.3 -0.1 -0.4 -0.2 0.2 -0.5 -0.0 -0.3 -0.0 -0.1 0.0 0.5 0.1 0.4 -0.0 -0.1 0.1 -0.9 -0.0 0.0 -0.4 0.1 -0.2 -0.7 -0.1 -0.3 -0.2 -0.0 0.4 0.0 -0.0 0.1 -0.5 0.4 -0.3 0.1 -0.3 -0.3 -0.1
0.6 0.2 -0.2 -0.1 -0.3 -0.0 -0.2 0.2 -0.4 -0.1 -0.3 -0.2 0.2 0.0 0.2 0.4 0.3 -0.4 0.2 -0.5 -0.0 0.6 -0.1 -0.1 0.1 0.0 0.0 -0.2 0.3 0.3 -0.1 0.1 0.2 0.3 0.1 0.2 -0.1 -0.3 -0.1 0.3 0.3 0.0 -0.2 0.1 0.5 0.4 -0.2 -0.0 -0.4 -0.3 0.1 0.0 0.3 0.4 0.3 0.4 -0.2 -0.3 0.2 0.8 0.1 -0.3 0.1 0.4 -0.3 0.2 -0.2 0.4 0.2 0.1 0.6 -0.1 -0.2 0.6 -0.3 0.7 -0.0 -0.3 -0.0 0.0 0.1 -0.1 0.3 -0.7 -0.2 -0.1 0.5 -0.6 -0.1 -0.3 -0.2 0.2 0.1 0.4 -0.2 0.1 0.4 0.3 -0.1 0.3
-0.3 0.5 0.0 -0.0 0.1 0.3 0.5 -0.0 -0.1 0.2 -0.3 -0.5 0.3 -0.1 0.3 -0.3 -0.9 0.1 0.0 0.5 0.2 0.1 0.2 -0.1 0.0 -0.4 0.2 -0.2 -0.1 0.2 0.3 -0.3 0.6 -0.2 0.3 0.3 0.1 0.1 0.5 0.3 0.1 -0.5 -0.2 0.3 0.1 -0.3 -0.2 -0.1 0.2 0.1 546.0 534.2 523.7 512.5 501.9 492.0 481.1 470.6 460.2 449.7 439.9 429.5 419.0 408.5 398.6 388.2 378.4 368.7 359.2 350.5 341.7 333.2 324.3 317.9 310.6 303.8 297.9 292.9 288.2 284.2 280.7 278.0 276.1 274.2 272.7 271.8 271.2 270.7 270.6 268.8 268.4 267.1 265.7 264.1 261.8 258.7 255.4 251.5 247.8 243.8
238.5 233.7 228.4 222.8 217.5 211.6 206.0 200.8 196.5 191.6 187.6 184.3 180.8 179.2 177.0 175.4 174.8 175.2 175.0 176.1 177.7 179.4 181.3 183.5 185.4 187.6 190.0 191.6 192.8 194.6 194.3 195.2 195.1 194.5 193.0 191.0 189.1 186.1 183.2 178.8 176.1 171.9 168.5 164.5 160.7 156.7 153.6 150.4 147.9 145.7 143.8 143.6 142.7 141.9 143.4 143.9 145.8 147.7 150.1 153.0 155.6 158.2 161.6 164.6 167.7 169.5 171.4 173.4 175.0* 175.4 175.7 175.8 174.8 173.6 171.5 169.2 166.7 163.8 160.5 157.3 153.9 150.5 147.1 143.5 140.5 138.6 136.2 134.6 133.0 132.7 132.4 132.6 133.2 133.8 135.4 137.1 138.0 140.0 141.5 143.8
146.1 146.9 148.9 150.9 151.9 153.0 153.1 154.2 154.7 154.7 154.0 152.9 151.8 150.2 148.8 147.7 145.5 143.1 141.9 139.0 137.9 135.6 134.2 132.8 131.5 130.9 129.9 129.5 129.5 129.8 131.2 133.3 135.3 137.9 141.1 143.4 146.5 149.2 152.7 156.6 159.0 161.4 163.8 165.0 166.8 167.6 167.7 168.4 167.8 166.3 164.7 162.2 160.1 157.4 154.6 151.4 147.8 144.4 141.0 138.1 135.8 133.5 131.4 130.4 129.1 128.5 128.5 129.2 130.0 131.7 134.1 136.3 139.1 142.6 145.3 149.0 151.8 155.4 158.0 159.9 163.1 164.6 165.5 167.1 167.5 167.0 166.6 165.7 164.4 162.2 159.8 157.0 152.9 150.2 147.3 143.2 141.1 138.2 135.0 132.8
130.6 129.4 128.4 127.9 127.7 128.7 129.5 131.5 133.3 135.2 137.9 141.3 144.3 147.8 151.1 154.0 156.4 159.2 162.1 163.6 165.7* 166.4 167.1 166.6 166.3 164.4 163.6 161.9 159.1 156.4 153.6 150.5 147.1 144.3 140.4 138.3 134.8 132.6 131.2 129.0 127.7 127.6 127.2 127.5 128.2 129.0 130.1 131.5 133.9 134.9 137.3 138.5 141.0 142.3 144.3 146.3 147.4 148.2 149.5 150.3 150.9 150.5 150.5 150.0 148.6 148.0 146.4 145.2 143.3 141.4 138.8 137.6 135.6 133.6 132.1 130.4 129.5 128.7 127.9 127.1 127.7 127.7 128.0 129.6 130.9 133.6 136.3 139.3 141.9 144.6 148.3 151.9 154.5 157.6 160.0 162.4 163.9 164.8 165.9 166.8
165.7 164.5 164.4 162.2 159.8 157.3 154.2 151.9 148.6 145.1 142.0 139.0 136.6 133.6 131.8 129.3 128.0 127.1 126.7 126.9 127.9 129.1 130.0 132.7 134.7 137.9 140.3 143.2 146.8 149.9 152.7 155.7 158.4 160.7 162.0 163.7 165.1 165.6 165.4 164.5 164.4 162.4 160.2 158.7 155.9 153.0 149.9 146.6 143.0 140.2 137.3 134.7 132.2 129.8 128.3 127.2 126.6 126.2 126.3 127.4 129.2 130.9 133.3 135.1 138.3 141.7 144.0 147.4 150.3 154.1 156.6 158.8 161.2 162.8* 164.4* 165.3 165.4 165.0 164.4 163.2 161.6 158.6 156.8 154.0 151.0 147.8 144.7 141.7 138.6 135.7 132.8 130.5 128.8 127.0 126.5 125.9 125.7 126.0 127.0 127.9
129.9 130.9 132.0 133.8 135.5 137.4 139.4 141.3 142.9 144.9 146.2 147.8 147.8 149.0 149.0 148.7 148.9 147.9 147.6 147.3 145.5 144.1 142.3 139.6 138.3 136.4 134.6 132.4 130.4 130.2 128.6 127.3 126.3 126.0 125.4 126.3 126.8 127.9 129.5 131.6 134.1 136.6 140.0 142.8 145.8 148.7 152.3 155.1 157.5 159.0 161.3 163.1 163.8 164.6 164.1 163.9 162.8 160.4 159.1 156.9 154.1 151.2 148.9 145.3 142.5 138.8 135.6 133.4 131.3 128.9 127.7 126.6 125.5 125.5 125.6 126.9 128.4 129.7 131.6 133.9 136.8 140.1 142.6 146.4 148.7 152.0 155.2 157.8 159.3 161.4 163.3 163.8 163.2 163.8 163.8 161.7 160.8 157.9 156.7 153.3
151.0 148.0 143.7 141.0 138.5 135.1 132.9 130.3 129.0 126.9 125.7 125.5 125.5 125.5 126.4 127.8 129.3 131.2 134.2 136.6 139.2 143.0 145.9 148.9 151.5 154.4 157.1 159.2 160.6 161.9* 163.1 163.5 163.5 162.3 161.8 160.5 158.3 155.8 153.4 149.9 147.1 144.8 140.6 137.7 135.4 132.4 130.1 127.9 127.2 125.4 124.9 124.3 125.2 125.5 126.4 127.8 128.6 129.7 131.4 133.4 135.6 136.7 138.8 140.6 142.4 143.5 145.1 146.3 146.8 147.4 147.8 147.7 147.6 146.2 146.0 144.4 142.8 141.4 139.5 138.0 136.5 133.7 132.2 131.1 129.2 128.1 126.3 125.7 124.2 124.3 124.7 125.1 126.0 126.7 128.1 130.3 132.3 135.9 138.7 141.1
145.0 147.1 150.6 152.9 155.1 157.9 159.3 161.4 161.7 162.5 162.3 162.0 160.8 159.8 157.9 155.5 153.0 150.8 147.1 144.1 141.4 138.2 134.8 132.6 130.1 127.9 126.5 124.9 124.4 123.8 124.8 124.9 126.2 127.7 129.8 131.8 134.7 137.3 139.5 143.4 145.9 149.5 152.1 154.5 156.1 158.1 159.9 161.2 161.5 162.7 161.8 160.8 159.3 157.8 155.7 153.2 150.6 148.0 144.3 141.8 139.0 135.4 133.0 130.5 128.1 126.9 125.1 124.6 124.0 123.8 124.4 125.2 126.2 128.9 130.8 133.5 135.4 139.1 142.0 144.8 147.1 150.6 153.0 155.6 157.7 159.0 160.5* 161.3 162.1 161.4 161.5 159.3 158.1 156.6 153.5 151.5 148.7 145.4 142.5 140.0
136.5 133.9 131.4 129.3 126.4 125.0 123.9 123.5 123.6 123.8 124.0 125.2 125.7 127.1 128.1 130.1 131.4 133.7 135.4 137.5 138.5 139.9 142.0 143.2 144.0 144.6 145.9 145.4 145.9 146.1 145.1 144.6 143.5 142.3 141.0 139.2 137.2 135.2 133.6 131.7 130.3 129.0 127.4 125.6 124.8 124.0 123.3 123.5 123.3 123.8 124.2 125.2 127.6 130.3 132.3 135.0 137.8 141.0 143.9 147.3 149.6 152.2 155.0 156.9 158.5 159.7 160.4 160.8 160.8 160.0 158.4 157.9 155.5 153.2 150.8 147.9 145.0 142.3 139.5 136.3 133.7 130.6 128.9 126.3 125.2 123.6 122.9 122.4 122.5 123.5 124.4 126.1 128.4 130.1 132.7 135.5 138.3 141.4 144.4 147.6
149.8 152.5 154.7 157.1 158.0 159.4 160.3 160.5 159.8 159.0 157.6 156.4 154.5 151.9 150.0 147.0 144.0 141.0 138.3 135.2 132.7 129.9 128.1 125.4 124.0 123.8 122.9 122.9 122.4 123.6 124.9 126.5 128.1 130.9 133.1 135.4 139.4 141.6 144.9 147.2 149.8 152.8 155.0 156.4 158.1* 158.7 159.1 160.2 159.1 158.9 157.8 156.0 154.3 151.6 149.0 146.2 143.4 140.4 137.1 134.5 131.7 130.2 127.5 125.1 124.0 122.3 122.2 122.6 122.3 123.1 123.3 124.6 125.7 126.3 128.3 130.7 131.7 134.0 135.9 137.1 139.0 140.3 141.3 142.7 143.5 143.7 144.2 144.0 144.1 143.7 142.6 141.4 140.9 139.7 137.5 136.1 134.2 131.8 131.5 129.2
127.1 126.4 125.0 124.1 123.0 122.3 122.2 121.6 122.1 122.5 123.7 125.7 127.7 129.4 132.6 135.5 137.7 140.9 144.4 146.4 149.5 152.0 154.0 155.8 157.4 158.3 158.8 158.5 158.7 157.6 157.1 155.7 153.4 150.1 148.5 145.5 142.3 139.3 137.1 133.7 131.2 128.8 126.9 123.9 123.6 121.9 121.4 121.5 121.7 121.7 123.7 125.0 126.7 129.0 131.3 134.7 137.7 140.0 142.9 145.4 148.3 150.7 153.2 155.6 156.8 157.9 158.0 158.7 158.0 157.3 156.6 154.8 153.7 150.8 148.2 145.8 142.4 140.0 137.4 134.0 131.2 129.2 126.3 124.8 123.0 122.1 121.1 121.2 121.4 122.3 122.7 124.4 125.6 128.1 130.8 132.9 136.1 138.7 142.0 144.9
147.3 150.1 152.0 154.2 155.9 157.1* 157.9 158.5 157.7 157.3 155.8 155.2 152.8 150.8 148.5 146.1 143.1 140.3 137.5 134.5 131.8 129.0 126.8 124.6 123.6 122.3 121.3 120.8 120.5 121.1 121.0 121.5 122.9 125.0 126.0 127.9 128.8 131.1 133.0 134.5 135.9 137.7 138.6 140.5 140.7 141.6 142.4 142.4 143.2 142.7 141.8 141.7 140.7 139.0 138.2 136.5 134.4 132.7 131.2 129.8 128.2 126.6 124.6 122.9 121.8 121.9 121.1 120.8 120.3 120.6 121.4 122.5 123.9 125.4 127.5 130.4 132.9 136.2 138.3 140.9 143.6 146.9 149.8 151.4 153.2 155.1 156.5 157.1 157.4 157.2 156.3 155.4 154.0 152.7 149.4 147.5 145.2 142.2 139.4 136.5
133.5 131.2 128.9 126.2 124.4 122.9 121.1 120.4 119.6 120.5 121.0 121.3 123.2 124.5 125.7 128.6 131.1 133.8 136.7 139.2 142.5 144.9 148.0 149.7 151.1 154.1 155.1 155.4 156.3 156.4 156.6 155.4 154.8 152.7 151.3 148.6 146.0 143.9 140.9 138.3 134.8 132.2 129.8 128.0 125.3 122.8 120.9 121.2 120.0 119.2 120.0 120.6 121.9 122.7 124.3 126.7 128.4 131.2 133.7 136.7 139.3 142.0 144.8 147.7 149.9 151.8 153.6 155.0* 155.8 156.7 156.2 155.8 154.7 154.0 152.5 149.2 148.1 145.0 142.8 140.0 136.7 133.9 131.5 129.8 126.2 124.3 122.6 121.1 120.5 120.1 119.2 119.5 119.7 120.8 121.2 122.5 123.5 125.3 126.5 127.9
130.4 130.9 133.2 134.6 135.9 138.1 138.7 139.5 140.0 140.9 141.0 140.9 140.5 140.7 139.5 138.4 136.9 135.7 134.6 132.6 131.3 129.4 127.9 126.3 124.5 123.1 121.9 121.1 120.7 119.7 118.6 119.6 119.1 119.6 120.9 122.3 124.1 126.2 128.5 131.5 134.3 136.6 139.8 142.3 145.0 147.2 149.4 151.4 152.5 154.0 154.5 155.5 155.2 154.9 153.8 152.4 151.3 148.9 146.7 144.3 141.8 138.9 135.8 133.0 131.0 128.0 125.7 123.4 122.2 120.6 119.2 118.2 119.1 118.6 119.0 120.2 121.5 123.5 125.4 127.6 130.7 132.9 135.3 138.7 141.2 143.6 145.9 148.4 150.4 152.0 153.3 154.7 155.0 154.8 154.5 153.4 151.9 150.9 149.3 146.5
144.0 141.4 138.5 136.3 133.1 131.1 128.6 125.8 123.6 121.6 120.6 119.2 118.0 117.9 118.5 118.7 119.9 121.2 123.2 124.8 127.4 129.8 132.5 134.8 137.7 141.1 142.9 145.3 147.7 149.3 151.1 152.6* 153.6 154.5 154.0 154.0 153.4 152.1 151.0 149.6 146.5 144.2 141.8 139.1 136.4 133.9 131.6 129.2 126.0 123.2 122.4 120.4 119.0 118.6 117.9 117.8 117.8 118.9 119.5 120.0 121.2 123.0 123.9 125.5 127.0 128.8 130.7 132.1 133.9 135.1 135.6 137.3 138.1 138.3 139.4 139.3 139.1 139.1 138.7 137.8 136.4 135.4 134.8 132.2 131.0 129.4 128.2 126.2 124.5 122.9 122.0 120.4 119.3 118.6 118.2 117.6 117.5 117.9 118.1 119.3
120.8 122.7 124.7 126.6 128.9 131.8 134.4 137.5 140.1 142.5 144.6 146.7 149.1 150.8 152.0 152.7 153.5 152.8 153.4 152.7 151.2 149.7 147.8 146.0 143.1 140.7 138.3 135.1 132.9 130.3 127.6 125.0 123.6 121.0 119.7 118.6 117.6 117.5 117.2 117.6 118.3 119.7 120.9 123.2 125.3 127.1 129.5 132.2 135.0 138.1 140.6 0.6 0.5 -0.5 -0.1 -0.1 0.5 0.2 0.3 -0.2 0.6 -0.3 0.0 -0.3 -0.3 0.1 -0.3 0.2 0.2 0.0 0.2 0.3 0.3 -0.3 0.2 0.3 -0.1 -0.1 0.4 0.2 0.0 0.4 0.3 0.5 -0.1 0.3 -0.6 -0.2 0.5 -0.3 -0.0 -0.1 0.1 0.3 0.5 -0.0 0.1 0.3 0.3 -0.1
0.4 -0.4 0.1 -0.4 -0.1 -0.2 0.5 0.5 0.2 0.0 -0.6 -0.5 0.1 0.2 0.2 -0.2 -0.2 0.2 0.7 0.2 -0.0 -0.0 0.1 0.1 -0.4 0.5 0.1 0.2 -0.1 0.3 0.3 -0.2 0.3 -0.2 -0.6 0.3 -0.3 -0.2 -0.3 -0.0 -0.1 0.0 0.1 0.5 0.1 0.2 0.1 0.2 0.3 0.1 -0.3 -0.3 0.1 -0.1 -0.1 -0.2 -0.2 0.3 0.2 -0.4 0.1 -0.0 -0.1 0.3 0.1 0.0 -0.3 0.3 0.1 0.1 -0.2 0.4 -0.9 -0.4 -0.5 -0.4 -0.3 -0.2 -0.1 0.1 0.4 0.2 0.0 -0.0 0.1 0.2 -0.2 0.5 -0.0 0.3 -0.7 0.1 -0.1 0.4 0.3 0.1 0.2 -0.1 -0.3 0.3
-0.4 -0.2 -0.3 -0.3 -0.1 0.3 -0.3 0.2 -0.6 -0.2 -0.3 0.2 0.4 -0.7 0.0 0.5 0.0 0.5 0.3 0.1 -0.4 -0.2 0.5 -0.3 -0.3 -0.1 0.4 0.0 -0.5 -0.2 0.2 0.3 0.5 0.2 0.1 -0.3 -0.2 -0.4 -0.0 0.1 0.0 -0.3 0.2 0.3 0.4 -0.6 -0.7 -0.3 0.2 0.3 0.2 0.0 0.1 -0.1 -0.2 -0.3 1.0 -0.1 0.2 0.2 0.3 -0.0 0.3 0.6 -0.2 -0.2 -0.3 -0.1 -0.4 0.1 0.2 0.4 0.4 -0.1 0.1 -0.2 0.0 0.0 0.2 -0.0 -0.3 0.3 -0.0 -0.4 -0.5 0.2 -0.5 0.2 0.5 0.2 0.2 0.2 -0.2 0.1 -0.6 0.2 0.2 0.0 0.3 -0.1
