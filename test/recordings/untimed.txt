0.4 0.4 0.0 -0.2 -0.3 0.0 -0.3 -0.4 0.1 0.0 0.2 -0.3 0.0 -0.0 -0.5 0.2 0.1 0.7 0.1 -0.0 0.4 0.1 0.3 -0.1 0.1 0.3 0.2 0.0 -0.3 0.1 0.0 0.2 0.1 0.3 -0.0 0.1 0.2 -0.3 -0.1 -0.2 0.6 -0.0 0.2 0.2 -0.1 -0.5 0.3 -0.1 0.2 -0.4 -0.1 0.4 0.4 -0.4 -0.4 -0.0 0.2 0.0 0.1 -0.3 0.2 0.3 -0.1 -0.4 -0.2 0.2 -0.5 -0.0 -0.3 -0.0 -0.1 0.0 0.5 0.1 0.4 -0.0 -0.1 0.1 -0.9 -0.0 0.0 -0.4 0.1 -0.2 -0.7 -0.1 -0.3 -0.2 -0.0 0.4 0.0 -0.0 0.1 -0.5 0.4 -0.3 0.1 -0.3 -0.3 -0.1
0.6 0.2 -0.2 -0.1 -0.3 -0.0 -0.2 0.2 -0.4 -0.1 -0.3 -0.2 0.2 0.0 0.2 0.4 0.3 -0.4 0.2 -0.5 -0.0 0.6 -0.1 -0.1 0.1 0.0 0.0 -0.2 0.3 0.3 -0.1 0.1 0.2 0.3 0.1 0.2 -0.1 -0.3 -0.1 0.3 0.3 0.0 -0.2 0.1 0.5 0.4 -0.2 -0.0 -0.4 -0.3 0.1 0.0 0.3 0.4 0.3 0.4 -0.2 -0.3 0.2 0.8 0.1 -0.3 0.1 0.4 -0.3 0.2 -0.2 0.4 0.2 0.1 0.6 -0.1 -0.2 0.6 -0.3 0.7 -0.0 -0.3 -0.0 0.0 0.1 -0.1 0.3 -0.7 -0.2 -0.1 0.5 -0.6 -0.1 -0.3 -0.2 0.2 0.1 0.4 -0.2 0.1 0.4 0.3 -0.1 0.3
-0.3 0.5 0.0 -0.0 0.1 0.3 0.5 -0.0 -0.1 0.2 -0.3 -0.5 0.3 -0.1 0.3 -0.3 -0.9 0.1 0.0 0.5 0.2 0.1 0.2 -0.1 0.0 -0.4 0.2 -0.2 -0.1 0.2 0.3 -0.3 0.6 -0.2 0.3 0.3 0.1 0.1 0.5 0.3 0.1 -0.5 -0.2 0.3 0.1 -0.3 -0.2 -0.1 0.2 0.1 556.5 545.9 536.6 526.3 516.6 507.3 496.8 486.6 476.2 465.5 455.3 444.2 432.8 421.4 410.3 398.7 387.6 376.5 365.7 355.7 345.8 336.2 326.3 319.1 311.2 304.0 298.0 292.8 287.9 283.2 278.9 275.1 271.9 268.6 265.5 263.0 260.7 258.5 256.9 253.6 251.9 249.4 247.1 244.9 242.1 238.8 235.6 232.2 229.1 226.0
221.8 218.3 214.5 210.5 206.8 202.6 198.6 194.9 192.1 188.5 185.6 183.3 180.4 179.1 177.1 175.5 174.9 175.4 175.2 176.3 177.8 179.6 181.5 183.7 185.6 187.8 190.2 191.8 193.0 194.8 194.4 195.3 195.3 194.6 193.1 191.1 189.1 186.2 183.3 178.9 176.1 171.9 168.5 164.5 160.7 156.7 153.6 150.4 148.0 145.7 143.9 143.7 142.9 142.1 143.6 144.1 146.1 148.0 150.4 153.3 156.0 158.6 162.0 165.0 168.1 169.9 171.8 173.7 175.3 175.6 175.9 176.0 175.0 173.7 171.6 169.2 166.7 163.7 160.4 157.3 153.8 150.4 147.0 143.4 140.5 138.5 136.2 134.6 133.1 132.8 132.7 133.1 134.2 135.5 138.0 140.7 142.8 146.0 148.8 152.5
156.0 158.2 161.3 164.4 166.3 168.1 168.8 170.2 170.8 170.7 169.7 168.0 166.2 163.7 161.3 159.1 155.6 151.9 149.4 145.2 142.9 139.4 136.9 134.7 132.6 131.5 130.2 129.7 129.6 129.7 130.5 131.9 132.9 134.3 136.1 136.9 138.5 139.5 141.4 143.7 144.6 145.7 146.9 147.1 148.1 148.4 148.3 149.0 148.7 147.6 146.9 145.4 144.5 143.2 141.8 140.2 138.2 136.4 134.6 133.2 132.3 131.1 130.0 129.8 129.1 128.7 128.9 129.7 130.6 132.4 134.9 137.2 140.1 143.6 146.4 150.1 152.9 156.5 159.0 160.9 164.0 165.4 166.2 167.6 167.9 167.3 166.7 165.7 164.2 162.0 159.4 156.5 152.4 149.7 146.7 142.6 140.5 137.7 134.6 132.4
130.5 129.4 128.5 128.2 128.1 129.3 130.3 132.4 134.4 136.4 139.2 142.7 145.7 149.3 152.6 155.4 157.8 160.5 163.3 164.6 166.6 167.1 167.6 166.9 166.4 164.3 163.4 161.5 158.5 155.7 152.9 149.7 146.2 143.4 139.6 137.6 134.2 132.1 130.9 128.8 127.7 127.9 127.8 128.4 129.7 131.4 133.4 135.9 139.5 141.8 145.4 148.0 151.7 154.3 157.4 160.4 162.3 163.7 165.5 166.6 167.2 166.5 166.1 165.0 162.8 161.2 158.5 156.1 153.0 149.8 145.9 143.4 140.2 137.1 134.6 132.0 130.5 129.2 128.2 127.4 128.1 128.2 128.2 129.2 129.8 131.4 133.0 134.7 135.7 136.9 139.0 141.0 142.1 143.8 144.8 146.0 146.4 146.5 147.1 147.7
146.5 145.6 146.0 144.5 143.0 141.7 139.9 139.0 137.2 135.4 133.9 132.4 131.5 129.9 129.4 127.9 127.4 127.2 127.1 127.7 129.0 130.6 131.8 134.8 137.0 140.4 142.9 145.9 149.6 152.7 155.3 158.2 160.6 162.8 163.8 165.1 166.1 166.3 165.7 164.4 163.9 161.6 159.1 157.3 154.3 151.3 148.0 144.7 141.1 138.4 135.7 133.3 131.1 129.0 127.8 127.1 126.9 127.0 127.5 129.0 131.2 133.2 135.9 138.0 141.4 144.9 147.3 150.7 153.5 157.2 159.4 161.4 163.4 164.7 165.8 166.2 166.0 165.1 164.0 162.4 160.4 157.0 154.9 151.9 148.8 145.5 142.4 139.5 136.5 133.9 131.2 129.3 128.0 126.7 126.6 126.5 126.8 127.8 129.8 131.7
134.9 137.2 139.6 142.8 145.8 149.0 152.2 155.2 157.7 160.5 162.4 164.3 164.4 165.6 165.3 164.5 164.0 162.1 160.7 159.3 156.3 153.6 150.3 146.4 143.8 140.6 137.7 134.5 131.8 130.9 128.9 127.5 126.5 126.5 126.2 127.2 127.6 128.4 129.4 130.7 132.2 133.5 135.5 136.8 138.3 139.5 141.6 142.8 143.7 143.9 145.0 145.8 145.7 146.0 145.1 144.9 144.0 142.1 141.5 140.2 138.6 137.0 136.2 134.1 132.8 130.7 129.2 128.5 127.8 126.7 126.6 126.4 126.0 126.7 127.4 129.4 131.5 133.4 135.7 138.5 141.7 145.1 147.8 151.5 153.6 156.7 159.5 161.6 162.6 164.1 165.3 165.1 163.7 163.6 163.0 160.1 158.6 155.2 153.5 149.8
147.2 144.1 139.9 137.3 135.0 132.0 130.2 128.2 127.5 126.1 125.6 126.2 127.0 127.7 129.4 131.5 133.6 136.0 139.4 142.2 145.0 148.8 151.7 154.4 156.8 159.2 161.4 162.9 163.5 164.0 164.4 163.9 163.2 161.1 159.9 157.9 155.1 152.0 149.3 145.5 142.6 140.3 136.2 133.7 131.8 129.3 127.6 126.2 126.3 125.4 125.7 126.0 128.0 129.4 131.6 134.4 136.7 139.2 142.3 145.7 149.2 151.4 154.5 157.0 159.5 160.9 162.6 163.7 163.9 163.9 163.5 162.5 161.2 158.6 157.0 154.0 150.9 148.0 144.7 141.9 139.2 135.3 133.0 131.2 128.9 127.6 125.8 125.4 124.5 125.2 126.0 126.8 127.8 128.3 129.3 130.8 131.8 134.3 135.8 136.7
139.0 139.4 141.2 141.9 142.5 143.8 143.8 144.7 144.0 144.0 143.3 142.8 141.6 140.8 139.5 137.9 136.3 135.4 133.0 131.6 130.5 129.0 127.3 126.7 125.9 125.1 125.1 124.6 125.2 125.8 127.9 129.0 131.3 133.7 136.6 139.2 142.5 145.4 147.7 151.4 153.7 156.9 158.8 160.4 161.1 162.2 162.9 163.0 162.1 162.1 160.1 158.0 155.5 153.1 150.3 147.3 144.3 141.5 137.7 135.4 133.0 129.9 128.3 126.6 125.2 125.2 124.6 125.3 125.9 126.9 128.8 130.6 132.7 136.3 138.8 142.1 144.2 148.1 151.0 153.5 155.4 158.2 159.8 161.4 162.4 162.5 162.7 162.3 161.7 159.8 158.6 155.3 153.1 150.7 146.9 144.5 141.4 138.1 135.3 133.2
130.2 128.4 126.8 125.8 124.0 124.0 124.2 125.2 126.7 128.3 130.0 132.9 135.0 138.1 140.7 144.2 146.8 150.3 153.0 155.8 157.3 159.0 161.1 161.9 162.2 162.0 162.3 160.5 159.6 158.3 155.7 153.5 150.8 147.9 145.0 141.8 138.5 135.3 132.9 130.3 128.5 127.1 125.6 124.3 124.2 124.2 124.3 125.4 125.9 126.8 127.4 128.3 130.2 132.3 133.4 134.9 136.3 138.0 139.1 140.8 141.2 141.9 143.0 143.2 143.2 143.0 142.5 142.0 141.2 140.1 138.3 137.9 135.9 134.4 132.9 131.3 129.8 128.7 127.7 126.2 125.5 124.2 124.4 123.5 124.1 124.0 125.0 126.1 127.9 130.3 132.5 135.5 138.8 141.2 144.3 147.4 150.1 152.9 155.4 157.8
158.9 160.4 161.3 162.1 161.3 161.1 160.2 158.6 156.4 154.0 151.3 148.9 146.0 142.6 140.3 137.1 134.2 131.5 129.5 127.2 125.9 124.4 124.1 123.0 123.4 125.0 125.9 127.7 128.9 131.6 134.3 137.1 139.7 143.2 145.9 148.3 152.1 154.0 156.5 157.8 159.3 160.9 161.4 161.1 161.0 159.7 158.2 157.5 154.7 152.9 150.4 147.3 144.7 141.3 138.3 135.3 132.7 130.3 127.7 126.2 124.7 124.7 123.7 123.0 123.9 124.1 126.0 128.3 129.9 132.7 134.9 138.0 140.9 143.1 146.5 150.1 152.0 155.0 157.2 158.4 160.0 160.6 160.7 161.0 160.4 159.0 157.7 155.5 153.6 151.2 148.2 145.1 142.9 140.0 136.4 133.9 131.1 128.1 127.5 125.3
123.6 123.6 123.2 123.4 123.5 124.0 125.0 125.5 126.7 127.6 128.9 130.8 132.3 133.2 135.2 136.8 137.4 138.8 140.4 140.4 141.4 141.8 141.7 141.6 141.3 140.7 139.8 138.4 137.7 136.1 135.4 134.2 132.4 129.9 129.4 127.7 126.1 125.0 124.7 123.4 123.0 122.7 122.9 122.1 124.1 124.6 126.4 128.7 130.9 132.7 136.3 139.0 141.7 144.8 147.3 150.7 153.4 155.0 156.9 158.0 159.3 159.7 160.2 160.3 159.3 158.0 155.8 154.3 151.4 148.8 146.5 143.3 141.1 137.5 134.4 132.1 129.0 127.4 125.9 123.9 122.8 122.8 122.0 122.9 123.4 125.0 126.3 128.8 131.1 134.1 136.2 139.4 141.7 144.9 148.0 150.2 153.0 154.8 157.0 158.4
159.1 159.9 159.6 159.3 158.6 157.3 155.6 153.8 150.8 148.3 145.0 142.9 139.3 136.5 133.7 131.4 128.7 126.6 125.0 123.5 122.6 121.8 121.9 122.1 123.6 125.0 126.6 128.6 130.6 133.6 135.8 138.4 141.7 145.4 147.8 150.9 152.6 155.2 157.1 158.2 158.9 159.7 159.2 159.4 157.6 156.4 154.9 152.6 151.0 148.1 144.8 142.7 139.6 136.2 134.0 131.2 128.3 126.2 124.7 123.6 122.8 122.3 121.6 121.4 121.9 123.5 124.2 125.3 126.1 127.4 128.9 130.3 131.7 132.8 134.1 135.8 136.9 138.5 138.6 139.0 139.4 140.3 140.8 140.0 139.4 139.1 138.6 137.4 136.2 134.9 133.1 131.8 130.4 129.4 126.8 125.9 125.0 123.8 122.9 122.2
121.5 121.6 121.9 121.7 122.8 124.3 125.4 127.6 129.5 132.9 135.7 138.0 141.6 144.1 146.1 149.4 151.8 153.9 155.8 156.8 158.3 158.6 159.2 158.2 156.7 156.8 154.7 152.0 150.1 147.5 145.3 141.9 139.6 136.2 133.8 130.7 128.1 126.4 124.3 123.1 121.4 121.0 121.0 122.0 122.3 122.8 124.0 127.4 129.2 131.2 134.6 137.4 140.6 142.9 145.5 148.6 150.4 152.8 154.5 156.1 157.0 157.6 157.9 158.1 157.3 156.1 154.8 153.0 150.7 148.7 145.5 142.7 139.5 137.1 134.4 130.3 129.0 126.2 124.7 123.1 121.5 120.7 120.8 121.8 121.2 122.5 124.0 125.8 128.4 131.1 133.1 136.0 138.6 142.1 144.4 147.3 149.6 152.2 153.8 155.2
157.2 156.9 157.9 157.6 156.9 156.8 154.9 152.9 150.7 148.7 146.0 143.2 140.2 137.9 134.7 131.8 128.9 126.8 125.2 123.0 122.2 121.0 120.7 120.7 120.7 121.1 121.8 122.9 124.4 125.1 125.7 128.1 128.8 130.1 131.7 133.0 134.4 135.5 136.5 137.8 138.6 138.6 139.3 139.2 139.1 138.4 137.8 137.2 135.7 134.9 133.3 132.5 130.9 129.6 127.9 126.3 125.5 123.9 122.9 122.0 121.4 120.7 120.1 119.9 120.8 121.0 122.1 123.4 125.8 127.8 129.9 132.1 135.9 138.1 140.7 143.7 146.2 149.0 151.1 152.8 154.9 155.7 156.1 157.1 156.8 156.1 154.9 153.8 152.1 150.1 147.7 145.7 142.9 139.8 137.1 133.9 130.9 129.0 126.9 124.2
122.5 121.2 120.1 120.2 119.7 120.8 121.7 122.4 124.0 125.7 128.5 130.7 132.9 135.9 139.1 141.7 144.7 147.2 149.9 151.6 153.7 155.2 156.3 156.4 156.7 157.2 155.6 154.4 153.1 150.9 148.8 146.5 144.0 141.6 138.1 135.6 132.9 130.1 127.9 126.2 123.2 121.7 120.6 119.9 119.5 119.9 120.8 121.9 122.5 123.6 126.7 128.6 131.0 134.1 136.6 139.4 141.9 145.2 147.7 149.5 151.6 153.8 154.5 155.5 155.9 156.2 156.1 155.1 154.2 152.5 149.8 148.2 145.7 142.6 140.5 137.4 134.5 132.0 129.6 127.1 124.6 122.9 122.1 119.9 119.6 119.4 119.9 119.9 120.3 120.8 122.2 122.8 124.0 125.3 126.8 128.0 129.5 131.0 131.9 133.3
134.5 135.6 136.4 136.7 137.0 137.4 137.3 137.5 137.0 136.2 135.1 134.0 133.3 132.2 130.8 129.3 128.1 125.9 125.5 124.3 122.7 121.7 120.7 120.3 119.2 119.0 119.2 118.8 120.0 121.1 122.4 124.0 126.7 128.4 131.2 134.1 136.6 139.7 142.1 144.8 147.2 149.6 151.2 153.2 154.5 154.7 155.0 155.0 154.7 154.3 152.9 151.8 149.7 146.6 144.4 141.8 139.6 136.6 133.8 130.6 128.9 125.6 123.9 121.8 120.4 119.7 118.7 118.9 119.1 119.6 120.8 122.4 124.1 125.5 128.4 131.0 133.3 136.0 139.3 141.9 144.3 147.2 149.2 151.4 152.4 154.0 154.0 154.8 155.5 154.3 153.7 152.4 151.1 149.4 147.3 144.3 141.9 139.3 136.6 133.4
131.2 127.8 125.9 123.3 121.8 120.2 119.9 119.2 118.7 118.6 118.6 119.6 121.6 123.4 125.4 127.3 129.8 132.8 136.1 138.4 140.9 143.5 146.1 148.3 149.8 152.3 153.3 154.2 154.4 155.0 154.6 153.3 152.7 150.7 148.5 147.1 144.2 141.7 138.9 136.4 133.6 131.0 128.5 126.5 124.0 122.1 120.6 119.5 118.8 118.2 117.8 118.1 118.9 119.4 120.2 121.1 122.1 123.9 125.1 125.8 127.7 129.0 130.1 131.8 132.8 133.7 134.3 135.5 135.8 136.1 135.9 136.4 134.7 134.7 133.9 133.2 132.2 131.2 130.0 128.8 127.8 126.2 124.7 123.3 122.2 121.2 119.8 119.7 118.6 118.4 117.1 117.9 118.1 119.3 120.4 121.7 123.6 125.4 127.6 130.8
132.7 135.7 138.2 140.9 143.6 146.4 148.0 150.3 151.0 152.5 153.2 154.0 154.2 152.6 152.4 151.6 149.5 148.1 145.7 143.0 139.9 137.5 135.4 131.9 129.2 126.9 125.1 122.7 120.4 119.3 118.6 118.1 118.0 117.8 118.4 118.9 120.4 121.8 124.2 126.6 128.9 131.2 134.4 137.2 140.0 141.6 143.9 146.6 149.0 150.8 152.1 152.8 153.4 153.4 153.0 152.2 152.4 149.9 148.4 146.3 144.1 141.3 139.0 136.6 133.0 130.4 127.7 125.5 123.0 121.6 120.1 119.0 118.1 117.2 117.3 117.3 118.3 119.5 121.1 122.7 124.5 127.5 129.7 131.9 134.5 137.9 139.9 143.1 145.7 147.5 149.4 150.9 151.7 152.7 152.5 153.2 152.7 151.8 150.8 148.9
146.5 0.4 0.0 -0.2 -0.2 -0.1 0.1 -0.4 0.0 -0.1 0.2 -0.1 0.2 -0.3 0.1 -0.1 0.3 0.1 0.3 -0.1 -0.2 -0.0 -0.3 -0.1 0.4 -0.3 -0.2 0.0 0.5 0.6 -0.2 -0.1 0.1 -0.2 -0.6 0.2 0.1 0.1 0.2 0.1 -0.2 0.2 -0.0 0.0 -0.3 0.0 -0.0 -0.3 -0.2 -0.1 0.0 -0.2 -0.3 0.0 -0.4 0.1 -0.3 -0.1 0.3 -0.7 -0.4 -0.2 -0.0 -0.3 -0.3 -0.2 -0.3 0.0 -0.2 -0.0 0.0 0.2 -0.2 -0.1 0.1 -0.6 0.0 -0.3 0.3 -0.1 -0.3 0.3 -0.2 -0.3 0.1 -0.6 -0.1 0.2 -0.4 0.3 -0.1 -0.2 -0.5 0.4 0.4 -0.1 0.1 -0.6 0.0 0.1
-0.2 -0.2 -0.1 -0.2 -0.5 0.2 0.3 0.2 0.2 0.3 -0.1 -0.9 0.0 -0.2 -0.3 0.1 -0.3 -0.4 0.7 -0.1 0.0 0.2 0.2 -0.0 0.1 -0.0 -0.1 -0.1 0.2 0.2 0.1 -0.4 -0.1 0.1 -0.1 0.1 0.0 0.4 -0.7 0.0 0.3 0.2 -0.2 -0.1 -0.1 0.1 0.2 -0.2 0.3 0.1 -0.6 -0.1 -0.0 -0.2 0.0 -0.0 -0.0 -0.1 0.1 -0.2 0.2 -0.5 0.0 -0.1 -0.1 0.1 -0.2 -0.9 -0.4 -0.1 -0.1 -0.1 -0.2 0.2 0.0 -0.3 -0.3 0.3 0.0 0.1 0.0 0.1 -0.2 -0.3 -0.3 -0.3 0.5 0.2 0.0 -0.0 -0.5 0.2 -0.5 0.3 -0.1 -0.4 0.4 -0.3 -0.1 -0.0
-0.4 0.1 -0.4 -0.1 -0.3 0.5 0.0 0.4 -0.2 0.1 0.2 0.0 -0.1 0.3 0.1 0.0 0.2 -0.8 -0.3 0.1 -0.1 -0.1 -0.4 -0.1 0.4 -0.1 -0.3 -0.1 0.3 -0.2 -0.5 0.1 -0.1 0.0 -0.5 -0.3 -0.1 0.1 0.5 0.4 0.3 0.3 0.3 0.2 0.2 -0.1 -0.1 0.4 -0.3 -0.2
