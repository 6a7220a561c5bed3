0.7 -0.2 0.1 0.0 0.3 -0.4 -0.1 -0.2 -0.3 -0.3 -0.2 -0.1 -0.3 0.1 -0.2 -1.0 0.4 -0.1 -0.2 0.1 0.1 0.0 -0.3 0.1 -0.5 0.4 -0.4 -0.1 0.0 0.1 -0.1 0.1 -1.1 -0.1 -0.1 -0.2 0.4 -0.3 -0.1 -0.7 0.0 -0.5 -0.5 0.7 0.2 -0.0 0.0 -0.5 -0.4 0.1 -0.7 0.0 -0.6 -0.0 -0.4 0.5 0.3 -0.2 -0.6 -0.3 -0.1 -0.3 0.0 0.3 -0.1 -0.2 0.2 -0.1 0.2 -0.1 0.5 -0.1 -0.4 -0.0 -0.2 -0.3 -0.1 0.2 -0.7 -0.1 -0.1 -0.1 0.2 -0.4 0.2 -0.1 -0.0 -0.1 -0.1 -0.2 0.1 0.6 0.3 0.2 0.1 -0.2 0.2 0.6 -0.4 0.2
0.3 0.1 0.2 0.4 0.6 0.4 0.5 0.1 0.2 0.0 0.1 -0.2 0.2 0.4 -0.1 0.1 0.2 -0.0 0.3 0.1 -0.4 -0.3 0.2 0.2 0.3 0.1 0.0 -0.5 0.4 -0.3 0.3 -0.4 -0.2 0.0 -0.1 -0.2 0.3 0.2 0.1 -0.1 -0.3 -0.2 -0.2 -0.0 0.2 -0.1 -0.2 -0.2 0.4 0.0 0.1 0.1 0.2 0.0 0.4 0.2 -0.9 -0.0 0.9 -0.4 0.0 0.3 -0.0 0.4 -0.4 -0.4 -0.1 -0.2 -0.3 0.2 0.1 0.0 -0.1 0.1 -0.0 -0.2 0.2 0.1 0.0 0.2 -0.3 -0.0 -0.2 0.4 0.2 0.6 0.5 -0.1 -0.3 0.1 -0.1 -0.0 -0.3 0.2 0.1 0.1 0.1 -0.3 -0.7 -0.1
-0.2 -0.2 0.3 -0.0 0.5 0.1 0.2 0.2 0.2 -0.4 0.3 0.0 -0.3 0.2 0.1 0.4 0.2 0.1 -0.5 0.5 0.4 0.2 0.1 0.4 -0.3 0.2 0.0 -0.3 0.1 0.1 0.5 0.3 -0.5 -0.6 -0.0 -0.1 -0.3 -0.4 -0.1 -0.3 -0.2 0.3 0.1 -0.2 -0.3 -0.1 0.5 -0.2 0.5 -0.2 545.6 534.6 523.2 512.7 501.6 491.7 481.4 470.4 460.3 449.7 438.8 429.9 419.0 408.7 398.4 388.2 379.0 368.0 359.0 349.9 341.1 333.0 324.6 317.0 310.0 304.0 298.2 292.8 288.4 283.8 280.9 278.2 275.8 274.0 273.2 271.8 271.1 270.3 270.4 269.2 268.1 267.0 265.5 263.8 260.9 258.4 255.7 252.3 247.6 243.4
238.4 232.8 228.1 222.4 217.4 211.6 206.3 200.7 196.3 191.1 187.7 184.5 180.7 178.9 177.2 175.5 175.3 174.9 175.2 175.7 177.3 178.9 182.0 183.4 185.5 187.2 190.2 191.1 193.4 194.4 194.9 194.9 194.9 193.8 193.1 191.7 189.2 186.5 182.9 179.8 175.7 172.0 168.5 165.1 160.5 156.9 152.9* 150.5* 147.6 145.3 143.7 143.1 142.4 142.8 143.1 144.3 146.3 148.1 150.5 153.3 155.8 158.4 161.4 164.0 167.3 169.5 171.9 173.8 174.6 175.7 176.3 175.7 175.1 173.5 171.4 169.4 166.2 164.0 160.4 157.6 153.4 150.3 147.0 143.7 141.0 138.1 135.9 134.1 133.2 132.5 132.7 132.7 133.2 134.0 134.8 136.6 138.4 139.6 141.7 143.8
145.3 147.4 148.9 151.3 152.3 153.3 153.5 154.4 154.4 154.4 153.7 153.1 151.8 150.8 149.7 147.0 145.1 143.7 141.8 139.4 137.7 135.9 134.3 133.1 131.2 130.7 129.9 129.4 129.8 129.9 130.9 133.3 134.7 138.0 140.6 143.1 146.1 148.9 152.8 155.4 159.3 160.9 163.8 164.8 166.9 168.4 168.2 167.9 167.4 166.4 164.9 162.4 159.4 157.3 154.4 151.6 147.7 144.5 141.1 138.5 136.2 133.0 131.4 129.6 128.7 128.4 128.7 128.9 130.2 132.4 134.2 136.7 139.3 142.1 145.5 148.7 151.8 155.2 157.8 160.7 162.8 164.9 165.9 166.9 167.1 167.7 166.9 165.6 164.1 161.6 159.5 156.5 153.1 150.4 146.9 144.4 140.6 137.7 135.5* 132.9
130.5 129.5 128.2 128.5 127.7 128.3 128.8 131.0 133.8 135.6 138.1 141.4 144.4 147.6 151.6 154.6 157.4 160.1 161.6 163.3 165.6 166.5 166.9 166.8 166.5 165.4 163.8 161.9 159.3 156.5 154.1 150.4 147.9 144.3 141.0 138.3 135.1 132.8 130.7 129.3 128.4 128.2 127.7 127.5 128.1 128.7 130.6 132.1 133.5 135.2 137.1 139.0 141.0 142.7 144.1 146.4 147.9 148.2 149.6 150.0 150.9 150.7 151.0 150.3 149.0 147.8 146.4 145.2 143.0 141.6 139.1 137.9 135.9 133.6 132.0 130.8 129.6 127.6 127.8 127.7 127.0 127.1 128.7 129.7 131.5 133.8 135.8 138.7 141.6 144.8 148.2 151.1 155.0 157.4 160.0 161.4 163.6 164.9 165.8 166.2
165.6 164.8 164.1 162.8 160.6 157.4 154.4 151.7 148.7 145.9 142.1 138.9 136.6 133.4 131.1 129.7 128.1 126.9 126.7 126.8 127.5 128.5 130.5 132.2 134.5 137.7 140.0 143.7 146.8 149.6 152.9 155.2 158.4 160.3 162.3 164.1 164.8 165.6 165.7 165.3 164.1 162.8 160.3 158.1 155.8 153.0 149.8 146.3 142.9 139.9 137.6 134.2* 132.0* 130.3 128.6 127.1 127.2 126.5 126.9 128.0 129.0 131.1 133.0 135.4 138.1 141.6 144.6 147.7 150.7 153.7 156.8 159.4 161.1 162.9 163.6 164.6 165.0 164.7 164.4 162.3 161.4 159.4 157.4 153.8 151.1 148.3 145.0 141.3 138.4 135.3 133.1 131.1 129.4 127.7 126.9 126.5 125.9 126.7 127.5 128.0
129.0 130.7 132.3 134.2 135.2 137.5 140.1 141.7 143.0 144.6 146.0 146.9 148.0 148.8 148.8 149.2 149.0 148.0 147.4 146.0 145.1 143.7 141.7 140.1 138.4 136.5 134.1 132.6 130.6 129.0 128.6 127.5 126.8 126.2 125.7 126.1 126.6 128.3 128.9 131.8 133.9 137.0 140.0 142.5 146.3 149.3 151.5 155.3 156.9 159.1 161.7 162.6 163.8 164.2 163.9 164.2 163.1 161.2 159.7 156.9 154.4 151.4 148.1 145.2 141.9 139.3 136.3 133.4 131.6 129.3 128.1 126.2 125.5 125.3 125.9 126.5 127.9 130.1 131.9 134.0 137.0 139.7 142.8 145.9 149.1 152.2 155.1 157.3 159.2 161.2 162.5 163.4 163.5 163.7 162.6 162.4 160.7 158.7 155.9 153.6
151.1 147.6 144.3 141.4 137.8 135.9 133.1* 130.2* 128.8 127.4 126.1 125.5 125.6 125.6 126.8 127.6 129.2 131.4 133.7 136.8 139.4 142.8 145.9 149.3 152.3 154.3 156.9 159.1 160.7 162.7 163.4 163.3 162.9 162.5 161.6 160.5 157.6 156.1 152.7 150.3 146.9 144.0 140.3 138.2 135.2 132.3 129.6 128.2 126.7 125.2 125.1 124.8 124.7 125.3 125.5 127.5 128.9 130.0 131.3 133.1 135.1 136.8 138.9 140.3 142.5 144.1 144.8 145.8 146.0 147.4 147.7 147.3 147.5 146.4 145.3 144.7 143.3 140.9 139.7 137.7 136.2 134.4 132.4 130.9 129.5 127.8 126.3 125.4 125.2 125.1 124.4 124.9 125.3 126.6 128.7 130.3 132.9 135.5 138.7 141.4
144.4 147.4 150.2 153.4 156.3 157.3 159.9 160.7 161.8 162.4 162.3 161.8 160.8 160.1 157.3 155.3 152.8 150.3 146.9 144.2 141.2 138.8 135.5 132.6 130.3 128.7 126.4 125.0 124.2 124.0 124.6 124.6 125.9 127.6 129.3 132.1 134.4 137.4 140.4 143.7 146.8 149.0 151.6 154.2 157.0 158.9 160.3 161.3 162.4 162.3 161.8 161.0 159.1 158.2 156.4 153.4 150.5 148.1 144.6 141.8 138.9 135.8 133.3 130.0* 127.7 126.8 125.4 124.4 123.7 123.9 124.5 125.0 126.8 128.3 131.3 133.3 136.0 139.1 142.1 145.1 147.6 150.7 153.5 155.7 157.7 159.1 160.6 161.7 161.3 161.0 160.4 159.2 158.5 156.8 154.1 151.4 149.0 145.9 141.9 139.6
137.4 133.7 131.0 128.8 127.5 125.3 124.4 124.0 123.5 123.6 123.7 124.4 126.1 126.6 128.7 130.3 132.0 133.3 134.9 137.0 139.0 140.4 141.9 143.1 144.5 144.5 145.3 146.4 146.1 146.0 144.6 144.2 143.2 142.1 141.0 138.9 137.4 135.3 133.7 132.0 130.3 128.9 126.8 126.1 124.9 123.7 123.8 122.9 123.0 123.8 125.0 125.9 128.2 130.0 132.1 135.3 137.9 140.7 143.8 147.2 149.7 152.2 154.8 156.2 158.5 160.0 160.0 160.4 160.3 159.9 158.7 157.5 155.3 153.5 151.1 148.3 145.1 142.5 138.8 136.2 133.5 131.3 128.5 126.8 125.5 124.4 123.6 122.5 123.0 123.7 124.9 126.3 128.0 130.3 132.4 135.8 138.5 141.2 144.9 147.3
149.8 152.7 154.9 156.9 158.2 159.6 160.1 160.6 160.1 159.1 157.9 156.7 154.9 151.9 149.9 147.0 144.2 140.9 137.8 135.1 132.3 129.9* 127.8* 125.9 124.9 123.0 122.5 122.4 122.9 123.1 124.2 126.3 128.3 130.6 133.2 135.3 139.0 141.6 145.2 147.3 149.5 152.5 154.8 156.7 158.1 158.9 159.2 159.8 159.4 158.5 157.5 155.8 153.2 151.3 148.7 146.1 143.7 140.3 137.5 133.9 132.1 129.2 127.3 125.0 123.8 123.0 122.2 122.1 122.0 122.5 123.5 124.4 125.7 126.8 128.4 130.4 132.3 133.5 135.2 137.1 139.0 140.2 141.8 142.5 143.1 143.4 144.6 144.4 144.0 143.8 142.6 142.2 141.0 139.7 137.6 136.5 134.6 133.1 130.3 129.4
127.9 126.0 125.0 123.7 123.2 122.1 121.8 121.4 122.7 122.6 123.7 125.4 127.7 129.9 132.6 135.7 138.4 140.6 143.9 146.6 149.6 151.8 154.3 155.8 157.8 157.9 159.1 159.2 158.4 157.4 156.4 155.1 153.5 150.3 148.1 145.1 142.8 139.7 136.8 134.1 131.3 129.2 126.5 124.6 123.3 122.2 121.9 121.3 121.5 122.2 123.3 124.5 127.0 129.4 131.8 134.2 137.5 140.4 143.1 146.1 148.5 151.1 153.3 154.7 156.4 157.4 158.4 157.7 158.3 157.5 156.3 155.0 152.5 150.8 148.0 145.4 143.1 139.7 137.2 134.1 131.3 128.8 126.2* 124.6 123.2 122.4 121.5 121.3 120.9 121.6 123.0 124.5 125.8 128.6 130.5 133.4 136.0 139.2 142.2 145.0
147.2 150.0 152.8 154.1 155.9 156.9 157.5 158.5 158.4 157.1 156.5 155.5 153.3 151.0 148.9 146.2 142.9 140.1 137.9 134.4 131.8 129.1 127.6 124.6 123.4 121.9 121.1 120.4 120.5 120.9 121.6 121.8 123.3 124.3 125.9 127.3 129.0 130.7 132.6 134.2 135.3 136.6 138.3 140.1 140.5 141.5 142.9 142.6 142.7 142.6 142.2 141.1 140.3 138.5 137.8 136.4 134.1 133.1 131.7 128.7 127.7 126.6 124.9 123.2 122.1 121.3 121.0 120.2 119.9 120.6 121.0 122.9 123.6 125.8 127.8 129.9 132.8 135.2 138.7 141.2 143.9 146.4 149.7 151.7 153.1 154.9 156.3 157.0 157.1 156.3 156.9 155.3 154.3 151.8 150.3 148.0 145.4 141.9 139.4 137.1
133.5 131.3 128.5 125.8 124.5 122.9 121.5 120.5 120.3 119.4 120.4 121.8 122.7 124.6 126.1 128.6 130.7 133.8 136.6 139.2 142.1 144.9 147.5 150.0 152.1 152.9 155.0 156.3 156.2 156.6 157.0 155.4 154.7 153.0 150.6 148.7 145.8 143.6 141.2 138.3 135.4 132.3 130.1 127.8 125.5* 123.6 121.9 120.8 119.7 120.1 119.4 120.0 121.1 122.4 124.8 126.4 128.7 131.3 134.0 137.2 140.1 142.3 145.6 147.8 150.0 152.2 153.5 154.9 155.7 155.8 155.8 155.4 154.6 153.5 151.9 150.4 147.9 145.6 142.8 139.7 137.0 133.8 131.0 129.1 126.6 124.5 122.9 120.8 120.1 118.8 119.0 119.5 119.3 120.0 121.1 122.8 123.8 124.9 126.7 128.1
129.7 131.3 133.2 134.6 136.4 137.3 138.9 139.5 140.7 141.1 140.8 141.7 140.8 140.0 139.1 138.5 137.3 135.7 134.1 132.7 130.8 129.3 127.5 126.3 123.8 123.8 121.8 120.9 119.6 119.7 119.0 118.8 118.8 120.0 121.0 122.1 124.5 125.9 128.9 131.1 133.4 136.4 139.5 141.9 144.7 147.1 149.4 151.0 153.3 154.1 155.2 155.1 155.2 154.4 153.9 153.0 151.1 148.8 146.6 144.5 141.6 139.5 136.2 133.3 130.9 128.6 125.3 123.5 121.7 119.9 119.4 118.7 118.8 118.9 119.6 120.6 121.7 124.4 126.0 127.8 130.2 133.3 136.2 138.8 141.6 144.3 146.5 148.3 150.4 151.6 153.7 154.1 154.8 155.4 154.1 153.5 152.1 150.2 149.1 146.6
144.2 141.9 138.9 136.4 133.8 130.5 128.2 125.8 123.9* 122.5 120.0 119.7 118.5 118.4 118.4 118.8 119.4 121.1 122.5 125.2 127.2 129.3 132.0 135.2 137.2 140.4 143.0 145.2 148.0 149.6 151.7 152.7 153.4 154.1 154.6 153.7 153.1 152.2 150.9 149.1 146.5 144.1 141.9 139.2 136.6 133.3 130.9 128.1 126.5 123.2 121.7 120.2 118.6 118.2 117.7 117.4 117.9 119.0 119.3 120.6 121.7 122.7 124.0 125.0 126.6 128.9 130.5 132.1 133.3 134.9 135.9 137.5 138.2 138.2 139.0 139.7 139.0 138.6 138.1 137.4 136.6 135.3 134.1 132.4 131.2 129.8 127.4 126.1 124.6 123.0 121.6 120.5 119.3 118.4 117.7 117.8 117.3 117.2 118.2 119.2
121.0 122.8 124.2 127.1 129.3 132.3 134.4 137.5 140.2 143.0 144.6 147.1 149.1 150.6 151.7 152.7 153.3 153.9 153.0 152.6 151.0 149.7 147.8 145.8 143.0 140.9 139.0 135.5 132.4 130.8 127.7 125.3 122.6 121.1 119.5 118.4 117.3 117.4 116.8 117.9 118.3 119.4 120.6 123.0 125.1 127.0 130.4 132.5 134.8 138.3 140.3 -0.3 -0.4 -0.3 -0.1 -0.3 0.1 -0.3 -0.0 -0.7 -0.2 -0.0 0.2 -0.1 0.0 0.1 -0.3 0.1 0.1 -0.2 -0.4 0.4 0.3 0.0 0.3 0.4 -0.1 0.2 0.2 0.1 -0.0 -0.1 0.2 0.1 0.5 0.1 0.0 -0.4 -0.0 0.1 -0.0 -0.2 -0.8 -0.3 0.0 0.5 -0.3 0.1 -0.4 0.3
-0.1 -0.0 0.1 -0.2 -0.2 0.3 -0.4 -0.3 0.2 0.2 -0.2 -0.2 0.0 0.5 0.4 -0.1 -0.2 -0.0 -0.5 0.1 -0.1 0.3 -0.2 0.1 -0.2 -0.2 0.5 -0.3 -0.0 0.1 0.5 0.1 -0.1 0.1 0.5 0.2 0.2 0.6 -0.3 0.3 -0.3 0.4 0.1 0.2 0.1 0.1 -0.9 -0.4 0.6 0.0 -0.0 0.2 0.3 0.1 0.3 0.2 -0.2 0.0 0.3 -0.3 0.0 -0.2 -0.1 -0.5 0.0 -0.2 0.3 -0.1 0.6 0.3 -0.2 0.6 0.0 0.1 -0.4 -0.0 -0.2 -0.4 -0.3 0.4 -0.2 -0.0 -0.2 -0.1 -0.2 -0.0 -0.0 0.2 -0.0 -0.1 -0.3 0.2 0.1 -0.1 -0.5 -0.1 -0.6 0.4 -0.0 0.4
-0.1 0.2 0.5 0.2 -0.3 -0.5 -0.2 0.0 -0.4 -0.6 -0.2 -0.1 -0.6 -0.1 0.2 -0.4 -0.0 -0.1 0.0 0.0 -0.3 0.1 0.6 0.1 -0.5 -0.1 0.5 -0.1 -0.0 -0.4 -0.5 -0.1 0.1 -0.2 0.1 -0.2 -0.7 -0.1 0.1 0.6 -0.5 0.0 0.1 0.1 -0.0 0.4 0.3 -0.2 -0.3 -0.0 -0.5 -0.0 0.2 -0.2 -0.1 -0.2 -0.0 0.1 -0.3 0.2 -0.3 -0.0 0.0 -0.3 -0.1 -0.4 0.3 -0.1 -0.5 0.2 -0.2 0.5 -0.1 0.2 -0.4 -0.1 -0.1 0.2 0.4 -0.0 -0.1 -0.3 -0.2 -0.1 0.3 0.5 -0.1 -0.2 -0.3 0.2 0.4 0.2 0.5 -0.0 -0.1 0.0 -0.4 -0.1 -0.2 -0.6
