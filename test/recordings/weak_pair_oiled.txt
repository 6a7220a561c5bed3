-0.1 -0.3 0.1 -0.1 0.4 -0.2 0.1 0.3 0.1 -0.1 0.0 -0.2 -0.4 0.1 -0.1 -0.2 0.0 -0.1 0.1 -0.1 -0.0 0.1 0.1 0.0 0.2 0.2 -0.0 -0.2 -0.1 -0.1 0.2 0.0 0.1 0.2 0.3 -0.1 -0.2 0.3 -0.1 0.0 -0.1 0.2 -0.2 -0.1 0.3 -0.2 -0.1 -0.1 0.4 -0.2 -0.5 0.0 0.1 -0.0 -0.1 0.2 0.2 -0.1 -0.2 0.0 -0.2 -0.2 -0.1 0.3 0.2 -0.2 -0.0 0.0 0.2 0.2 0.2 -0.2 -0.3 0.0 0.1 -0.0 -0.0 -0.2 0.0 0.1 0.2 -0.1 -0.1 0.0 -0.0 0.2 -0.2 0.3 0.4 0.2 0.2 0.0 -0.1 -0.2 -0.1 -0.2 0.4 -0.0 0.2 -0.1
-0.1 0.0 -0.4 0.3 -0.0 -0.2 0.0 0.1 0.3 -0.2 -0.1 0.3 0.2 -0.4 -0.2 -0.5 -0.1 0.1 -0.1 -0.1 0.0 0.1 0.1 -0.3 0.2 0.3 0.1 -0.2 -0.2 0.0 -0.1 0.2 0.3 -0.1 -0.2 0.0 0.2 0.2 -0.1 0.1 0.0 -0.2 -0.1 0.1 -0.3 0.3 -0.2 -0.2 -0.2 0.2 -0.1 0.1 0.2 -0.2 0.1 -0.1 0.1 -0.0 0.0 -0.5 0.1 -0.0 0.4 -0.3 -0.1 -0.5 -0.1 -0.1 0.2 -0.2 0.1 0.2 -0.1 -0.2 -0.1 -0.2 -0.1 0.4 -0.0 -0.2 -0.0 0.5 0.0 -0.3 -0.1 0.1 -0.1 -0.1 -0.2 -0.0 -0.1 -0.2 0.2 0.2 -0.3 0.2 0.0 -0.2 0.1 -0.1
-0.5 -0.3 0.1 0.1 0.2 0.1 0.1 0.2 0.2 0.0 0.3 -0.1 -0.1 -0.0 0.0 -0.3 -0.0 -0.1 0.3 -0.1 -0.0 0.2 -0.0 -0.2 0.1 -0.1 -0.0 0.1 -0.1 -0.2 -0.1 0.1 -0.1 0.2 -0.3 0.0 0.3 -0.1 0.1 -0.3 -0.2 0.4 -0.2 -0.1 -0.0 -0.2 -0.1 -0.1 -0.1 0.3 -0.3 -0.1 0.1 0.1 0.0 -0.3 0.4 -0.1 -0.1 0.0 0.1 -0.3 0.2 -0.2 -0.1 0.2 -0.2 0.0 0.0 0.1 -0.1 -0.1 -0.0 -0.2 0.4 0.1 -0.1 -0.2 -0.3 0.2 0.1 0.4 -0.0 -0.1 -0.1 -0.2 -0.1 -0.0 0.3 0.0 0.0 0.1 -0.2 -0.0 0.0 0.2 0.0 -0.1 -0.2 -0.1
565.8 552.3 538.1 524.3 510.8 497.5 483.9 470.2 457.4 444.9 432.2 419.9 408.1 397.2 386.2 376.2 366.9 357.7 349.9 342.2 335.7 328.8 323.9 319.0 314.3 310.4 307.4 304.2 301.8 299.7 297.6 295.7 293.9 292.0 289.9 287.9 285.2 283.0* 279.9 276.5 273.1 269.5 265.0 260.6 256.0 250.9 245.7 240.3 234.8 229.4 223.9 218.6 213.3 207.8 203.5 199.2 195.4 191.9 188.5 186.0 184.1 182.2 180.8 179.7 179.2 178.8 178.8 178.8 179.3 179.5 180.1 181.0 181.7 181.6 182.4 182.7 182.6 183.1 182.3 181.9 181.5 180.5 179.3 177.7 176.5 174.2 172.5 170.1 167.9 165.3 162.8 160.1 158.0 155.4 153.2 151.3 149.3 147.4 146.3 144.9
143.9 143.5 143.1 143.9 144.4 145.9 147.1 149.3 151.8 153.8 156.5 159.7 162.4 164.8 167.7 169.5 172.0 173.5 174.9* 175.9* 176.5 176.8 176.3 175.5 174.2 172.7 170.5 168.1 165.3 162.4 159.4 155.9 152.9 149.6 146.7 143.8 140.9 138.9 136.8 135.0 134.0 133.4 133.2 133.2 134.2 135.0 136.5 138.7 140.6 142.4 145.1 148.0 150.8 153.0 156.0 158.3 160.3 162.3 164.1 165.5 166.4 167.0 167.4 166.9 166.1 165.4 163.8 162.0 159.9 157.7 154.9 151.9 149.2 146.5 144.0 141.5 138.7 136.6 134.6 133.3 131.8 130.9 130.6 130.3 131.0 131.7 133.0 135.0 136.6 138.8 141.4 144.5 147.2 150.0 153.0 155.8 158.6 160.6 162.6 164.4
165.9* 167.0 167.4 167.8 167.3 166.8 165.8 163.9 162.3 160.1 157.5 154.9 152.2 148.9 146.3 143.7 140.7 138.1 136.0 134.0 132.2 130.7 130.3 129.3 129.7 130.2 130.3 131.2 132.6 133.8 135.4 137.1 138.4 140.3 142.4 143.8 145.8 147.2 149.0 150.0 151.5 152.2 152.8 153.0 153.2 153.1 152.7 152.0 151.3 149.8 148.2 146.6 144.9 143.1 141.1 139.9 138.0 136.3 134.2 133.3 131.9 130.9 130.0 129.3 129.3 129.5 130.1 131.1 132.3 134.1 136.3 139.1 141.9 144.8 147.9 150.8 153.7 156.3 159.4 162.0 164.3 165.9 167.2* 168.1 168.7 168.9 168.7 167.8 166.6 165.1 163.5 160.6 158.0 155.5 152.5 148.9 146.2 143.6 140.6 137.4
135.3 133.3 131.6 130.9 129.2 129.1 129.0 129.8 130.8 132.3 133.3 136.0 137.9 140.4 143.1 145.6 148.6 151.0 153.3 156.5 158.8 160.2 161.7 163.2 164.2 165.1 164.8 164.3 163.8 162.6 161.1 159.4 157.5 154.6 152.6 149.5 147.0 144.0 141.8 139.2 136.4 134.7 132.9 131.1 130.4 129.7 129.1 129.2 129.5 131.1 132.1 133.5 135.5 138.5 141.0 143.5 146.4 149.2 151.9 154.9 157.6 160.0 161.8 163.6 165.4* 166.4 166.6 167.0 166.4 165.4 164.5 162.7 161.0 158.8 156.3 153.9 150.8 148.0 144.7 142.6 139.8 137.1 135.1 133.3 131.4 130.5 129.6 129.1 129.1 129.3 130.0 130.8 131.7 133.7 134.7 136.5 137.8 140.0 142.0 143.2
145.5 146.7 148.3 149.7 151.2 152.0 152.2 152.7 152.7 152.4 152.0 151.2 150.2 149.0 147.5 146.2 144.5 142.4 140.8 138.9 137.3 135.7 134.3 133.0 131.4 130.5 129.7 128.8 129.2 129.1 129.7 130.2 131.7 133.7 136.0 138.3 140.9 143.5 147.1 150.3 152.7 155.7 158.3 161.3 163.1 165.1 167.1* 167.4 168.7 168.8 168.2 167.6 166.2 164.4 163.1 160.3 157.9 155.0 151.9 148.8 145.8 142.9 140.3 137.5 135.3 133.4 131.5 129.7 129.1 129.1 128.4 129.9 130.0 131.4 133.3 135.2 137.0 139.6 141.6 144.7 147.1 150.2 152.8 154.9 157.4 159.3 161.4 162.4 163.4 164.2 164.1 164.0 163.6 162.6 160.9 159.1 158.0 155.1 152.1 149.7
147.1 144.2 141.7 139.2 136.8 134.5 132.7 131.3 130.2 129.1 128.7 128.7 129.1 130.1 131.1 133.0 135.1 137.0 139.4 142.6 145.2 148.1 151.0 153.8 156.2 158.6 160.3 163.0 163.8* 165.1* 165.8 166.0 166.1 165.6 164.3 162.7 161.3 158.9 156.5 153.7 151.3 148.4 145.5 142.6 140.2 137.4 135.0 133.1 131.6 130.1 129.4 128.8 128.6 128.7 129.3 129.6 131.1 132.6 133.7 135.1 136.5 138.7 140.1 142.2 143.8 145.4 147.5 148.5 149.7 150.8 151.7 152.0 152.3 152.4 151.8 151.1 150.4 149.5 147.9 146.7 145.1 143.1 141.4 139.5 137.7 135.7 134.6 133.2 131.4 130.6 129.2 128.7 128.6 128.4 128.5 129.4 130.8 132.3 134.0 136.5
139.2 141.7 144.9 147.7 150.8 153.7 156.6 159.0 161.5 163.4 165.4 166.7* 167.4 167.9 167.7 167.7 166.2 164.7 163.4 161.1 158.8 156.4 153.3 150.9 147.5 144.8 141.7 138.8 136.4 134.2 132.3 130.6 129.1 128.5 128.3 128.9 128.9 130.0 131.3 132.9 134.9 137.1 139.6 142.4 145.0 147.6 150.3 152.8 155.0 157.2 159.4 161.2 162.2 163.4 163.6 164.1 163.7 162.7 161.7 160.0 158.2 156.1 154.3 151.4 148.8 146.4 143.3 141.0 138.3 136.0 133.9 132.4 130.5 129.2 128.9 128.3 128.4 128.7 129.9 130.9 132.5 134.8 136.9 139.3 142.3 145.0 148.2 150.6 153.5 155.9 158.3 160.5 162.0 163.9* 165.0 165.4 165.0 165.5 164.6 163.8
162.2 160.3 158.6 155.9 153.4 150.6 147.9 145.1 142.3 139.6 137.2 134.6 132.7 131.2 129.5 128.7 128.2 128.1 128.3 129.2 129.7 130.5 132.2 133.3 134.7 136.5 138.2 140.1 141.8 143.1 145.3 146.6 148.3 149.4 150.1 151.2 151.3 151.7 151.7 151.4 150.8 150.1 149.0 147.8 146.1 144.4 143.1 141.2 139.3 137.6 135.4 134.1 132.7 130.9 130.2 129.1 128.7 128.0 127.6 128.2 128.6 130.1 131.8 133.1 135.8 138.3 140.9 143.8 146.5 149.8 152.5 155.4 157.9 160.2 162.8 164.1 165.7* 166.9 167.6 167.5 166.9 166.0 165.2 163.4 161.0 158.9 156.0 153.6 150.9 147.8 144.4 141.8 139.0 136.5 133.7 132.0 130.2 129.1 128.4 127.8
128.1 128.3 129.6 130.5 131.9 134.2 136.1 138.8 141.3 143.4 146.5 149.5 151.6 154.0 156.1 158.5 160.0 161.1 162.1 162.6 163.2 163.1 162.4 161.5 160.3 158.7 156.8 154.5 152.2 149.3 146.6 143.9 141.4 138.5 136.0 133.7 132.4 130.7 129.4 128.6 127.5 127.7 128.4 128.5 129.8 131.2 133.4 135.7 138.1 140.3 143.3 145.7 148.8 151.9 154.0 156.8 158.9 161.1 162.7 163.7* 164.6 165.3 165.2 164.4 163.8 162.6 160.8 159.0 156.4 154.6 151.5 148.6 146.2 143.4 140.3 137.6 135.1 133.0 131.4 129.9 128.8 127.7 127.5 127.8 128.1 128.4 129.2 130.3 131.7 133.2 135.0 136.6 138.1 140.6 141.8 143.8 145.3 146.9 148.2 149.0
150.1 150.3 150.9 151.2 150.9 150.6 150.3 148.9 147.9 146.9 145.0 143.8 141.8 139.7 138.4 136.0 134.8 133.4 131.3 130.4 129.2 128.3 128.1 127.7 127.3 128.2 128.7 130.2 131.6 133.8 135.9 138.5 141.3 144.2 147.0 150.0 152.9 156.0 158.2 160.6 162.2 164.7 165.5* 166.3 166.6 166.9 166.4 164.8 163.9 162.3 160.3 157.7 154.4 152.7 149.6 146.4 143.5 140.7 138.4 135.3 133.0 131.4 129.5 128.6 127.8 127.6 127.7 128.2 129.0 130.2 132.0 133.9 135.9 138.5 140.9 143.6 146.3 148.5 151.5 153.7 156.3 158.1 159.7 160.8 162.2 162.6 162.5 162.6 162.1 161.0 159.6 157.9 156.0 153.3 151.0 148.9 145.6 143.2 140.8 138.4
135.6 133.4 131.6 130.0 128.7 128.1 127.6 127.3 127.9 128.4 130.2 131.1 132.9 135.1 137.6 139.9 143.0 145.6 148.9 151.0 153.7 155.8 158.7 160.7 162.3 163.4* 164.2 164.5 164.5 164.2 163.3 162.3 160.7 158.4 156.3 153.7 151.2 148.6 145.9 142.9 140.0 137.7 135.4 133.1 130.9 129.8 128.2 127.6 127.3 127.2 127.6 128.0 129.1 130.1 131.3 133.1 134.3 136.0 137.6 139.3 141.7 143.1 144.4 146.5 147.7 148.7 149.4 149.7 150.9 150.8 150.6 150.3 149.9 149.0 147.2 146.5 145.0 143.4 141.2 139.3 137.9 136.0 134.9 133.0 131.5 130.1 129.2 128.1 127.3 127.2 127.0 127.7 128.1 129.7 130.8 132.6 134.6 137.4 139.9 142.8
145.7 148.7 151.7 154.3 157.1 159.2 161.6 163.7 164.6* 165.2 166.2 166.3 166.0 165.0 163.5 162.3 160.2 158.3 155.4 152.9 150.0 147.0 144.0 141.0 138.0 136.2 133.6 131.2 129.8 128.1 127.3 127.0 126.9 127.6 128.2 129.1 130.7 132.6 134.6 137.2 139.4 142.2 144.6 147.0 149.7 152.3 154.7 157.1 158.6 160.0 161.1 161.9 161.8 162.1 161.6 160.9 159.6 158.0 156.4 153.9 151.8 149.1 146.7 144.1 141.2 138.4 136.1 134.2 132.3 130.7 129.0 128.0 127.2 127.1 127.1 127.8 128.7 129.8 131.1 133.6 135.4 138.5 140.8 143.7 146.7 149.2 151.8 154.5 156.6 158.6 160.7 161.8* 163.1 163.8 164.0 163.9 163.9 162.1 161.0 159.2
156.9 154.9 152.4 149.4 146.8 144.2 141.2 138.6 136.5 134.0 131.9 130.3 128.9 127.9 127.2 126.6 126.5 127.6 127.8 128.8 130.1 131.5 132.6 134.2 135.9 137.8 139.5 141.3 143.0 145.3 145.9 147.3 148.4 149.0 149.6 150.2 150.2 150.0 149.3 149.1 147.7 147.0 145.5 144.2 142.1 140.8 138.8 137.2 135.6 134.0 132.2 130.3 129.6 128.4 127.5 127.3 126.3 126.7 126.6 128.0 129.1 130.4 132.8 134.7 137.5 140.0 143.0 146.1 148.3 151.6 154.4 157.0 159.4 161.1 162.7 164.3* 165.0 165.5 165.6 164.7 164.6 163.0 161.2 159.6 157.3 154.9 152.0 148.9 146.0 143.7 140.5 137.7 135.3 132.8 130.8 129.4 128.2 127.0 126.7 126.5
127.1 127.8 129.2 130.5 132.6 134.3 136.8 139.1 141.5 144.2 146.7 149.3 152.1 154.2 156.1 157.8 159.5 160.8 161.3 161.3 161.5 160.8 160.3 159.2 157.6 155.7 153.5 151.4 149.2 146.4 143.8 141.5 138.4 136.1 133.8 131.7 130.0 128.8 127.3 127.1 126.5 126.4 126.9 128.5 129.4 131.0 133.1 134.8 137.4 139.9 142.9 145.5 148.2 150.7 153.5 155.9 158.0 159.9 161.1* 162.3* 162.9 163.6 163.3 163.3 162.0 160.3 159.1 156.8 154.5 152.5 149.7 146.9 143.9 141.4 138.5 136.1 134.0 131.7 130.0 128.4 127.1 127.0 126.4 126.6 127.0 127.6 128.0 129.6 130.6 132.0 133.7 135.2 137.0 139.0 140.3 142.2 143.6 145.4 146.5 147.8
148.5 149.1 149.5 149.7 149.9 149.3 148.3 148.0 146.9 145.5 144.0 142.7 140.6 138.9 136.9 135.4 133.7 132.2 130.8 129.4 128.5 127.3 126.6 126.3 126.1 126.7 126.8 128.3 129.6 131.0 133.9 136.0 138.3 141.2 143.9 147.1 149.8 152.5 155.2 157.9 159.7 161.7 163.3* 164.2 164.7 165.0 165.1 164.0 163.7 161.9 159.8 157.7 155.5 152.7 149.8 147.2 144.5 141.9 138.4 136.1 133.2 131.4 129.6 128.2 126.9 126.5 126.1 126.3 126.6 127.7 129.1 130.8 132.7 135.1 137.5 140.0 142.5 144.7 147.6 150.1 152.5 154.3 156.5 158.1 159.6 160.4 160.7 160.9 161.0 160.3 159.7 158.5 156.2 154.6 152.4 149.7 147.3 144.9 142.3 139.5
137.2 -0.4 0.1 0.2 -0.0 -0.1 0.3 0.0 0.0 0.1 0.1 0.1 0.1 -0.3 -0.1 0.2 0.1 -0.5 0.0 -0.3 0.1 0.0 0.0 0.3 0.4 0.1 -0.1 0.2 -0.2 -0.1 0.1 -0.1 -0.2 -0.2 -0.0 -0.2 -0.4 -0.2 0.1 -0.3 0.4 0.0 -0.0 -0.0 0.2 0.1 0.2 -0.5 -0.2 0.1 -0.5 -0.2 0.0 0.2 0.3 -0.3 0.0 -0.4 0.4 0.3 -0.1 0.1 -0.1 -0.2 -0.0 -0.4 -0.0 -0.1 -0.1 0.1 -0.1 0.2 0.1 0.2 0.2 -0.0 0.1 0.0 -0.4 -0.4 -0.1 0.1 -0.3 0.3 0.2 -0.1 -0.2 0.3 0.2 0.1 0.2 -0.3 -0.0 -0.1 0.2 -0.3 -0.3 -0.1 0.2 -0.1
0.3 0.2 0.1 -0.2 0.2 0.0 0.3 -0.0 0.1 -0.3 -0.4 0.2 0.4 -0.1 0.2 -0.3 0.1 0.0 0.1 -0.1 -0.1 0.2 -0.2 0.1 0.0 0.1
