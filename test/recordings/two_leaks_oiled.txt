-0.1 -0.2 -0.2 0.1 -0.0 -0.1 -0.2 0.4 0.1 0.1 0.3 -0.4 -0.1 0.1 -0.3 -0.0 0.5 0.3 -0.3 -0.3 -0.1 -0.2 -0.1 0.1 -0.3 -0.1 0.3 -0.0 0.1 0.2 -0.0 0.0 -0.5 -0.1 0.3 0.2 0.5 -0.1 -0.3 -0.1 -0.1 -0.4 -0.1 -0.3 0.3 -0.3 0.0 -0.2 -0.0 -0.3 0.1 0.2 -0.2 -0.0 -0.1 -0.1 -0.4 0.0 -0.3 0.1 -0.2 0.0 0.2 -0.5 0.0 0.2 0.3 0.3 -0.0 -0.2 -0.3 0.1 -0.0 -0.1 0.2 0.3 0.2 -0.4 -0.0 -0.0 0.3 -0.2 -0.2 0.5 0.1 -0.2 0.1 0.0 0.1 -0.2 -0.1 0.2 0.1 0.1 0.1 -0.1 0.2 0.1 0.0 -0.2
-0.1 0.1 -0.0 -0.1 0.5 -0.1 -0.1 0.3 0.1 -0.3 -0.1 -0.3 0.0 0.1 0.0 0.2 -0.4 -0.2 0.0 0.4 0.3 0.2 0.2 0.3 -0.0 -0.0 -0.2 -0.1 0.4 -0.0 -0.2 -0.2 0.2 0.2 -0.1 0.5 0.2 0.1 -0.2 -0.1 0.3 -0.1 0.1 -0.0 -0.1 -0.0 -0.2 0.3 0.2 0.2 0.2 0.0 0.2 0.0 -0.4 0.1 0.3 -0.4 0.2 -0.3 0.2 -0.1 -0.2 0.2 0.2 0.1 0.3 -0.1 0.2 0.1 0.2 0.4 -0.2 -0.1 0.1 -0.3 0.1 0.2 -0.1 0.0 -0.0 0.0 0.0 -0.1 0.5 0.2 0.0 0.1 -0.2 -0.0 0.3 -0.3 -0.1 -0.1 -0.1 -0.1 -0.3 0.3 -0.1 0.1
0.5 -0.2 -0.1 0.1 -0.1 0.0 0.2 0.1 -0.0 -0.1 0.3 -0.0 0.1 -0.0 0.2 0.1 0.3 -0.4 -0.0 0.2 -0.1 -0.4 -0.0 -0.0 -0.1 -0.1 0.3 0.1 -0.6 0.1 0.1 -0.2 0.0 -0.1 -0.0 -0.1 0.2 -0.2 0.0 0.2 -0.2 0.1 0.0 -0.2 0.0 0.3 -0.0 -0.4 -0.4 0.1 0.4 -0.0 -0.1 0.1 -0.0 0.1 0.0 0.1 0.1 0.2 -0.3 0.1 -0.0 0.1 0.3 -0.1 -0.1 -0.2 0.1 -0.1 0.0 -0.5 -0.0 -0.1 -0.2 0.0 0.1 0.1 -0.1 0.2 -0.1 0.1 -0.3 0.3 -0.1 0.0 -0.2 -0.2 0.0 0.0 -0.0 -0.5 0.1 -0.2 0.1 -0.3 0.1 0.0 0.3 -0.0
565.3 552.6 540.4 527.5 515.0 502.0 489.1 476.8 464.0 451.7 438.7 426.3 414.6 402.5 391.4 381.0 370.5 360.8 351.8 343.4 335.7 328.5 322.2 316.3 310.7 306.1 301.3 297.5 293.9 290.3 287.4 284.8 281.6 279.5 276.6 273.9 271.4 269.1 266.1* 263.4 260.1 256.7 253.1 249.4 245.1 241.2 236.9 232.5 227.7 223.4 219.1 214.4 209.9 206.2 202.0 198.3 194.9 191.4 188.3 186.3 184.1 182.1 181.0 180.8 180.6 180.7 181.0 182.7 184.4 186.1 188.0 189.9 191.1 193.0 194.8 196.6 197.5 198.2 198.5 198.2 197.6 196.5 194.9 192.8 190.3 187.5 184.4 180.7 177.0 172.9 169.0 165.3 161.6 157.9 154.8 152.0 149.1 147.1 145.6 144.8
144.0 143.7 144.7 145.2 146.7 148.5 150.7 152.9 155.5 157.8 160.9 163.2 166.1 168.1 170.4 172.3 173.8 174.5* 175.5 175.3 175.4 174.6 173.0 171.0 169.1 166.6 163.6 161.0 157.7 154.4 151.4 148.2 145.2 142.6 139.9 137.6 136.1 134.6 133.8 133.4 133.8 134.0 135.5 137.0 138.7 140.7 143.1 145.5 148.5 151.5 153.7 156.7 159.0 160.7 163.2 164.9 166.2 167.0 167.5 167.5 166.6 166.0 164.6 163.0 161.0 158.2 155.5 153.2 150.3 147.3 144.3 141.7 138.9 136.7 134.6 133.2 132.1 131.1 130.4 130.6 130.7 131.7 132.6 134.0 135.4 137.2 138.8 140.9 142.3 144.5 146.4 148.0 149.8 151.2 152.5 153.9* 154.5 154.4 154.9 154.5
153.9 153.2 152.0 150.6 149.1 147.2 145.2 143.4 141.5 139.2 137.8 136.0 134.2 132.8 131.8 130.7 130.2 130.0 129.7 130.4 131.1 132.9 134.3 137.1 139.6 142.5 145.7 148.8 152.0 154.7 157.7 160.6 163.1 165.2 167.0 168.3 168.8 169.3 168.8 168.5 167.3 165.4 163.3 160.9 158.2 155.1 151.9 149.4 146.2 143.2 140.1 137.5 134.8 133.0 131.4 129.9 129.9 129.4 130.0 130.7 131.8 133.6 135.8 138.1 141.1 143.6 146.8 149.5 152.5 155.3 158.2 160.7 162.9 164.5 166.3* 166.9 167.7 167.4 166.9 166.2 164.7 162.8 160.7 158.4 155.1 152.0 149.1 145.6 143.3 140.6 137.6 135.3 133.2 131.8 130.3 129.5 129.6 129.4 130.2 131.3
132.7 134.0 136.6 138.6 142.0 144.3 146.9 150.0 152.7 155.3 157.7 159.8 161.7 163.2 164.4 165.1 164.8 164.6 164.0 162.7 161.4 159.0 156.8 154.7 151.9 149.1 146.4 143.5 140.3 138.2 135.5 133.8 131.9 130.4 129.7 129.3 129.0 129.8 130.1 131.1 132.1 133.5 135.2 136.7 138.9 140.5 142.4 144.7 146.7 148.4 149.9 151.1 152.2 153.1* 153.3 153.7 153.5 153.2 152.5 151.4 150.4 148.9 147.4 145.4 143.6 141.2 139.8 137.6 135.8 134.2 132.6 131.6 130.4 129.1 129.3 129.2 129.3 129.8 131.5 133.2 135.2 137.7 139.9 143.5 146.5 149.6 152.4 155.4 158.7 161.1 163.3 165.7 167.0 167.8 168.2 168.5 168.1 167.2 166.1 163.9
162.1 159.1 156.8 154.1 150.3 147.3 143.9 141.4 138.5 135.8 133.4 131.4 130.0 129.5 128.6 129.0 129.3 130.6 131.8 133.8 136.3 138.7 141.2 144.2 147.2 150.5 153.2 155.6 158.7 160.8 163.0 164.7* 166.2* 166.6 166.6 166.8 165.9 164.9 163.2 161.8 159.0 156.8 154.0 150.7 147.9 145.0 142.0 139.0 136.4 134.3 132.5 130.8 130.1 129.0 128.8 129.2 129.6 130.5 132.2 134.2 136.8 139.3 141.8 144.7 146.9 149.9 152.8 155.3 157.6 159.8 161.4 163.1 163.8 164.2 164.2 164.0 163.3 161.9 160.4 158.1 155.6 153.6 150.6 147.8 144.9 142.6 139.8 137.1 135.2 132.7 131.2 130.0 129.0 128.7 128.6 128.9 129.8 130.7 131.6 133.1
134.9 136.4 138.3 140.7 142.3 144.4 146.2 148.1 149.3 150.8 151.4* 152.4* 153.0 153.0 153.2 152.8 152.0 151.0 149.8 148.3 146.4 144.4 142.9 140.8 138.8 137.2 135.1 133.6 132.5 130.7 130.6 129.0 128.6 128.5 129.4 129.6 130.8 132.5 134.6 137.0 140.2 142.8 145.8 148.9 152.1 155.2 158.2 160.5 163.2 165.0 166.2 167.4 168.1 168.2 168.0 166.7 165.6 163.4 161.6 159.3 156.4 153.4 150.0 146.8 144.1 140.9 138.1 135.7 133.3 131.4 130.2 128.9 128.2 128.5 128.9 130.0 131.4 133.1 134.8 137.4 140.3 143.0 146.3 149.2 152.3 155.0 157.5 159.7 162.2 164.1 165.1* 166.0 166.0 166.3 165.8 164.6 162.7 161.4 159.2 156.6
153.8 150.8 148.1 145.0 142.0 139.3 137.3 134.8 132.3 130.6 129.2 128.6 128.8 128.6 129.1 130.3 131.5 133.4 135.7 137.7 140.4 143.3 146.0 149.0 151.8 154.3 156.7 159.1 160.2 162.1 162.8 163.7 163.7 163.6 162.9 162.0 159.9 158.4 156.4 153.7 151.0 148.2 145.5 142.7 140.0 137.9 135.0 133.4 131.4 129.9 129.3 128.4 128.4 128.5 129.0 129.7 130.8 132.5 133.8 135.3 137.6 139.5 140.9 143.1 144.7 147.1 148.2 149.5 151.0 151.5* 152.2 152.7 152.7 152.4 152.2 151.0 150.0 148.5 147.2 144.8 143.7 141.7 139.6 137.9 135.8 133.8 132.6 131.2 130.3 129.2 128.4 128.0 128.0 128.7 129.7 131.2 133.4 135.3 138.1 140.7
143.4 147.2 149.7 153.2 156.3 158.7 161.0 163.3 165.3 166.0 167.2 167.4 167.3 166.9 166.2 164.5 162.7 159.9 157.7 154.4 152.1 148.3 145.6 142.3 139.5 136.6 134.4 131.7 130.6 129.2 128.5 128.1 128.3 129.1 130.1 131.8 133.1 135.2 137.9 140.9 143.9 147.0 150.0 152.9 155.6 158.0 160.1 162.4 163.8* 164.8* 165.4 165.6 165.5 165.2 163.8 162.1 160.4 157.9 155.4 153.1 149.5 146.6 143.7 140.7 138.2 135.7 133.1 131.5 129.9 128.7 128.4 127.8 128.5 128.7 130.0 131.3 133.4 135.6 138.3 140.6 143.5 146.5 149.0 151.9 154.1 156.8 158.4 160.5 161.7 162.7 163.2 163.3 162.8 162.1 161.2 159.4 157.4 155.4 152.9 150.2
147.6 144.7 142.2 139.8 136.9 134.4 132.6 131.2 129.4 128.2 128.3 128.1 128.4 128.9 129.3 130.6 131.8 133.5 135.1 136.7 138.8 140.8 142.7 144.7 146.0 148.1 149.4 150.4 151.2* 151.6 151.9 152.2 151.8 151.7 150.1 149.2 147.8 146.7 144.7 143.1 141.2 139.0 136.8 135.3 133.6 132.1 131.0 129.5 128.9 128.4 128.0 127.6 127.7 129.3 131.0 132.7 134.8 137.2 140.2 142.9 146.8 149.1 152.4 155.2 157.9 160.7 162.4 164.1 165.6 166.7 167.1 167.0 166.4 165.2 164.2 162.2 159.6 157.3 154.1 151.3 148.6 145.4 142.3 139.5 136.4 134.1 132.1 130.7 128.9 127.9 127.6 127.5 128.4 129.5 131.1 132.7 134.5 137.4 140.2 143.2
145.3 148.6 151.9 154.7 157.3 159.2 161.5 162.9 164.2* 165.0 165.5 165.2 164.8 163.7 161.9 159.7 158.2 155.6 153.0 149.7 147.2 144.0 141.0 138.3 135.6 133.6 131.9 130.0 128.7 127.8 127.5 127.7 128.5 129.3 130.4 132.5 134.3 137.3 139.1 142.2 144.9 147.6 150.5 153.0 155.2 157.3 159.2 160.9 161.9 162.9 163.2 162.4 161.7 161.1 159.4 158.3 155.8 152.9 150.9 148.1 145.1 142.6 139.6 137.2 135.1 132.7 131.2 129.8 128.1 127.6 127.3 127.6 128.0 128.8 129.4 130.9 132.3 134.2 135.6 137.5 139.7 141.6 143.1 145.0 146.8 148.4 149.2 150.5* 150.7* 151.4 151.9 151.5 150.8 150.4 149.6 148.3 146.9 145.2 143.3 141.2
139.5 137.5 135.7 134.0 132.2 130.8 129.5 128.9 127.9 127.6 127.5 127.8 128.1 129.4 131.2 133.0 135.5 138.2 141.0 144.0 147.1 150.4 153.1 155.7 158.8 160.9 163.1 164.4 165.8 166.4 166.3 166.5 165.1 164.4 162.4 160.6 158.0 155.7 152.6 149.6 146.8 143.8 140.5 138.0 135.2 132.6 131.2 129.3 128.0 127.5 127.3 127.6 128.3 129.5 131.1 133.0 135.4 138.2 140.6 143.6 146.2 149.0 152.1 155.1 157.3 159.4 161.2 162.7* 164.1 164.8 164.8 164.3 163.9 162.5 161.1 159.2 157.0 154.3 151.9 148.7 146.1 142.5 139.9 137.4 134.4 132.5 130.4 129.0 128.0 127.3 127.0 127.3 128.1 129.3 130.6 132.6 134.4 137.0 139.6 142.2
144.9 147.9 150.3 153.0 155.0 157.7 158.9 160.4 161.3 162.2 162.0 162.3 161.6 160.4 159.2 157.0 154.6 152.0 150.3 147.0 144.3 141.7 139.0 136.6 134.2 132.5 130.3 128.6 127.8 127.4 127.1 127.4 127.3 128.7 129.2 130.8 132.3 133.8 135.6 137.4 139.3 141.2 142.9 144.8 146.5 147.7 149.1 150.0* 150.6* 151.1 151.2 151.0 150.8 149.7 148.8 147.7 145.9 145.0 142.6 140.8 139.1 137.1 135.2 133.6 132.1 130.4 129.3 128.3 127.6 127.0 127.2 127.0 127.8 129.2 130.8 132.6 134.8 137.5 140.0 143.4 146.4 149.3 152.4 155.6 157.7 160.2 161.9 163.6 165.3 165.7 166.2 166.2 165.1 163.9 162.3 160.3 158.0 155.4 152.5 149.6
146.6 143.6 140.5 137.4 135.3 132.5 130.9 128.7 127.9 127.4 126.7 126.8 127.5 128.5 130.4 132.1 134.8 136.4 139.6 142.0 145.2 148.1 150.7 153.7 156.4 158.7 160.4 161.6* 163.0* 163.8 164.3 164.0 163.5 162.4 161.1 159.3 157.2 154.4 151.6 149.1 146.3 143.3 140.1 137.4 134.7 132.8 130.7 129.0 128.0 127.2 127.2 127.1 127.6 128.3 129.6 131.1 133.3 135.9 138.4 141.1 143.6 146.2 148.5 151.8 153.9 155.9 157.8 159.5 160.7 161.6 161.9 162.0 160.9 160.4 158.8 157.2 155.4 152.9 150.4 148.2 145.4 142.0 140.0 137.4 134.5 132.6 130.3 129.2 127.9 127.0 126.5 126.6 127.0 127.8 128.6 129.8 131.2 132.3 134.3 136.6
137.9 140.0 141.6 143.6 145.0 146.6 147.7 149.3 149.9* 150.5 150.6 150.9 150.4 149.8 149.2 148.1 146.6 145.4 143.5 141.5 139.8 137.4 136.1 134.3 132.3 131.1 129.8 128.3 127.3 126.9 126.4 126.8 127.1 128.2 129.4 130.9 133.0 135.9 138.2 140.8 144.0 146.9 150.2 153.4 155.3 158.2 160.3 162.4 164.0 164.6 165.0 165.5 165.1 163.9 163.0 161.3 159.1 156.9 153.5 150.9 148.3 145.4 142.1 139.2 136.8 133.9 131.8 129.4 128.3 127.5 126.5 126.6 126.2 127.6 129.0 130.3 132.2 134.5 137.2 139.5 142.7 145.7 148.4 151.4 153.7 156.5 158.3 160.7 161.8* 163.0 163.8 163.6 163.0 162.6 161.5 160.2 158.0 156.1 153.6 151.2
148.0 144.9 142.7 139.5 137.0 134.2 131.7 129.9 128.5 127.0 126.2 126.5 126.5 127.1 128.0 129.8 131.2 133.1 135.7 138.2 140.7 143.2 146.3 148.6 151.4 153.9 156.1 157.5 159.3 159.9 160.9 160.8 161.2 160.3 159.6 158.4 156.5 154.9 152.5 149.6 146.8 144.9 141.7 139.5 136.5 134.0 132.1 130.2 128.7 127.3 126.6 126.5 126.1 126.3 127.5 128.2 129.3 130.6 132.3 133.2 135.9 137.6 139.1 141.5 142.8 144.5 145.8 147.4 148.6 149.5* 149.8 150.1 150.3 149.5 149.4 148.6 147.6 146.4 144.7 142.9 141.0 139.4 137.3 135.6 133.7 132.0 130.5 129.2 128.2 127.2 126.5 126.6 126.2 126.6 127.3 128.8 130.4 132.2 135.0 137.5
139.9 -0.0 0.2 -0.2 -0.2 -0.1 0.1 -0.1 0.2 0.0 0.1 -0.2 0.3 0.1 -0.1 0.0 -0.0 -0.2 0.1 -0.3 -0.3 0.2 0.1 0.1 -0.0 -0.2 -0.0 0.0 0.0 0.3 -0.5 0.1 -0.0 -0.1 0.0 -0.2 -0.0 0.2 -0.1 0.1 0.2 -0.1 -0.0 -0.3 0.2 0.0 -0.3 0.2 0.0 0.1 -0.1 0.1 0.1 -0.1 -0.2 -0.0 0.1 -0.1 0.1 0.0 0.0 -0.2 -0.1 0.2 0.2 -0.1 0.2 0.0 -0.1 0.1 0.1 0.1 0.1 0.4 -0.1 0.1 0.0 0.0 -0.1 0.0 0.1 0.2 0.2 -0.1 -0.3 0.2 -0.3 0.1 -0.1 0.0 0.0 0.1 0.3 0.3 -0.1 -0.1 0.2 -0.4 0.2 0.2
0.0 -0.1 0.1 -0.1 0.1 0.1 0.4 0.3 0.3 -0.2 0.0 -0.1 -0.1 -0.1 -0.3 0.1 0.1 0.0 -0.2 -0.1 0.3 -0.0 -0.0 0.4 0.2 0.2
