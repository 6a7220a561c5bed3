0.4 0.4 0.0 -0.2 -0.3 0.0 -0.3 -0.4 0.1 0.0 0.2 -0.3 0.0 -0.0 -0.5 0.2 0.1 0.7 0.1 -0.0 0.4 0.1 0.3 -0.1 0.1 0.3 0.2 0.0 -0.3 0.1 0.0 0.2 0.1 0.3 -0.0 0.1 0.2 -0.3 -0.1 -0.2 0.6 -0.0 0.2 0.2 -0.1 -0.5 0.3 -0.1 0.2 -0.4 -0.1 0.4 0.4 -0.4 -0.4 -0.0 0.2 0.0 0.1 -0.3 0.2 0.3 -0.1 -0.4 -0.2 0.2 -0.5 -0.0 -0.3 -0.0 -0.1 0.0 0.5 0.1 0.4 -0.0 -0.1 0.1 -0.9 -0.0 0.0 -0.4 0.1 -0.2 -0.7 -0.1 -0.3 -0.2 -0.0 0.4 0.0 -0.0 0.1 -0.5 0.4 -0.3 0.1 -0.3 -0.3 -0.1
0.6 0.2 -0.2 -0.1 -0.3 -0.0 -0.2 0.2 -0.4 -0.1 -0.3 -0.2 0.2 0.0 0.2 0.4 0.3 -0.4 0.2 -0.5 -0.0 0.6 -0.1 -0.1 0.1 0.0 0.0 -0.2 0.3 0.3 -0.1 0.1 0.2 0.3 0.1 0.2 -0.1 -0.3 -0.1 0.3 0.3 0.0 -0.2 0.1 0.5 0.4 -0.2 -0.0 -0.4 -0.3 0.1 0.0 0.3 0.4 0.3 0.4 -0.2 -0.3 0.2 0.8 0.1 -0.3 0.1 0.4 -0.3 0.2 -0.2 0.4 0.2 0.1 0.6 -0.1 -0.2 0.6 -0.3 0.7 -0.0 -0.3 -0.0 0.0 0.1 -0.1 0.3 -0.7 -0.2 -0.1 0.5 -0.6 -0.1 -0.3 -0.2 0.2 0.1 0.4 -0.2 0.1 0.4 0.3 -0.1 0.3
-0.3 0.5 0.0 -0.0 0.1 0.3 0.5 -0.0 -0.1 0.2 -0.3 -0.5 0.3 -0.1 0.3 -0.3 -0.9 0.1 0.0 0.5 0.2 0.1 0.2 -0.1 0.0 -0.4 0.2 -0.2 -0.1 0.2 0.3 -0.3 0.6 -0.2 0.3 0.3 0.1 0.1 0.5 0.3 0.1 -0.5 -0.2 0.3 0.1 -0.3 -0.2 -0.1 0.2 0.1 556.5 545.9 536.6 526.4 516.6 507.4 496.9 486.6 476.2 465.6 455.4 444.3 432.9 421.5 410.4 398.8 387.7 376.7 365.8 355.9 345.9 336.3 326.4 319.3 311.3 304.1 298.2 293.0 288.1 283.4 279.1 275.3 272.2 268.9 265.8 263.3 261.1 258.9 257.3 254.0 252.3 249.8 247.5 245.3 242.5 239.2 236.0 232.5 229.5 226.3
222.2 218.6 214.8 210.8 207.1 202.9 198.9 195.2 192.4 188.9 186.0 183.7 180.8 179.6 177.6 176.1 175.5 176.1 176.0 177.2 178.8 180.6 182.5 184.8 186.8 189.0 191.4 193.0 194.2 195.9 195.5 196.3 196.1 195.4 193.7 191.7 189.6 186.5 183.5 179.0 176.2 171.9 168.5 164.5 160.7 156.7 153.7 150.5 148.2 146.1 144.4 144.4 143.7 143.1 144.8 145.5 147.6 149.7 152.3 155.3 158.0 160.7 164.1 167.1 170.2 171.9 173.7 175.5* 176.9* 177.0 177.1 177.0 175.7 174.2 171.9 169.3 166.6 163.5 160.1 156.8 153.3 149.9 146.5 143.1 140.3 138.5 136.4 135.0 133.8 133.8 134.0 134.8 136.2 137.8 140.6 143.5 145.9 149.3 152.1 155.9
159.4 161.5 164.5 167.4 169.1 170.6 171.0 172.0 172.3 171.8 170.4 168.4 166.2 163.3 160.6 158.2 154.5 150.7 148.1 144.0 141.8 138.5 136.3 134.3 132.7 132.0 131.2 131.1 131.3 131.6 132.7 134.3 135.5 137.1 139.0 140.0 141.6 142.7 144.6 146.8 147.6 148.5 149.5 149.5 150.2 150.2 149.8 150.2 149.6 148.3 147.3 145.5 144.5 143.0 141.5 139.9 137.9 136.1 134.4 133.2 132.5 131.6 130.8 130.9 130.5 130.8 131.6 133.2 134.9 137.2 140.4 143.1 146.4 150.2 153.1 156.8 159.5 162.8 164.9 166.3 168.8 169.5 169.5 170.1 169.6 168.0 166.6 164.9 162.7 159.7 156.7 153.4 149.0 146.2 143.2 139.3 137.6 135.2 132.8 131.4
130.3 130.1 130.2 130.9 131.9 134.0 136.0 138.9 141.7 144.2 147.5 151.3 154.5 158.0 161.0 163.4 165.2 167.2* 169.1* 169.5 170.4 169.7 169.1 167.3 165.7 162.5 160.7 158.0 154.3 151.0 147.9 144.7 141.3 138.8 135.5 134.2 131.7 130.6 130.6 129.7 130.0 131.5 132.6 134.5 137.1 139.8 142.8 146.0 150.1 152.7 156.5 158.9 162.3 164.2 166.5 168.5 169.2 169.4 169.8 169.3 168.5 166.4 164.5 162.1 158.8 156.2 152.7 149.7 146.2 143.0 139.3 137.2 134.8 132.6 131.3 130.1 130.1 130.3 130.6 130.9 132.4 133.3 134.0 135.7 136.8 138.9 140.8 142.7 143.8 144.8 146.6 148.2 148.8 149.8 150.1 150.5 150.0 149.2 148.9 148.6
146.5 144.8 144.5 142.4 140.4 138.8 136.9 136.0 134.3 132.8 131.8 130.9 130.7 130.0 130.4 130.2 131.2 132.7 134.7 137.2 140.3 143.4 145.9 150.0 153.0 156.7 159.2 161.8 164.8 166.8 168.1 169.4 170.0 170.0 168.9 167.9 166.7 164.7 161.9 158.7 156.6 152.8 149.3 146.7 143.4 140.3 137.5 135.0 132.6 131.4 130.5 130.2 130.3 130.6 131.9 133.7 135.9 138.3 140.9 144.3 148.0 151.3 154.7 157.2 160.6 163.7 165.1 167.2* 168.4* 170.1 170.0 169.5 168.9 167.5 165.9 163.7 161.0 157.9 154.8 151.5 148.3 144.1 141.6 138.6 136.1 133.7 192.1 191.0 190.2 190.1 190.1 191.0 192.7 194.3 137.1 139.7 142.5 145.7 149.4 152.7
156.8 159.5 161.9 164.4 166.4 168.0 169.3 169.9 169.7 169.6 168.5 167.2 164.2 162.3 159.2 155.7 152.8 149.1 146.2 143.8 140.4 137.8 135.2 132.4 131.5 130.5 130.1 129.8 129.8 131.7 132.3 133.1 134.1 135.8 136.9 139.2 140.7 142.2 143.7 145.3 146.7 147.7 149.1 149.5 149.8 149.7 150.2 149.8 149.0 147.3 146.6 145.7 143.9 142.7 140.5 139.2 137.5 135.0 134.2 132.9 131.7 130.8 130.9 130.0 130.3 130.0 130.8 132.8 135.0 137.0 140.2 143.3 146.1 149.6 152.7 156.5 159.8 162.2 164.4 166.4 168.2 169.6 169.7 170.4 169.0 168.3 167.1 165.1 162.0 159.5 156.9 153.3 148.9 146.3 143.7 139.7 137.5 134.2 133.4 131.2
130.7 130.3 129.3 130.4 132.2 133.4 136.0 138.3 141.9 144.5 147.6 151.4 154.9 157.7 160.8 163.5 165.5 167.2 169.0* 169.6 169.6 170.0 169.0 167.6 165.4 163.3 160.9 157.9 154.3 151.0 148.0 144.7 141.7 138.2 136.3 134.3 132.4 130.9 130.4 129.6 130.3 132.0 132.4 134.5 137.5 139.8 142.9 145.9 150.1 152.7 156.1 158.7 162.3 164.6 166.8 168.7 169.4 169.6 169.6 169.4 168.7 166.3 164.5 162.0 159.5 155.9 153.0 149.8 146.2 143.0 140.2 137.4 135.2 132.6 131.8 130.4 129.7 129.9 130.1 131.0 132.2 132.3 133.9 136.0 137.2 139.2 140.2 142.3 143.1 145.1 146.9 148.2 149.3 149.4 149.6 149.9 149.3 149.9 149.1 147.6
147.2 145.0 144.0 142.0 140.1 139.1 137.0 136.1 134.0 133.0 131.8 131.1 130.2 130.3 130.2 130.5 131.4 133.5 134.7 137.1 140.2 143.0 145.8 149.5 152.8 155.9 159.3 161.8 164.5 166.3 168.7 169.3 170.1 170.0 169.6 168.2 166.9 164.6 161.4 159.4 155.8 153.2 149.6 146.1 142.3 139.4 136.9 134.7 132.5 132.0 130.6 130.0 129.9 130.8 132.0 133.7 136.0 138.8 141.0 144.7 148.2 150.8 154.5 157.6 160.4 163.7 165.6 167.9* 169.0* 169.6 170.1 169.6 168.4 168.0 165.8 163.7 160.2 158.1 154.8 151.2 147.3 144.7 141.3 138.5 136.0 133.5 132.0 130.9 130.6 130.0 131.1 131.0 132.9 135.2 136.8 140.2 143.1 146.1 149.5 153.4
156.0 159.3 162.2 164.9 166.0 167.8 169.0 169.8 170.1 169.6 168.2 167.1 164.6 162.3 159.0 156.4 152.7 149.9 146.5 143.6 139.9 136.9 135.1 133.0 131.2 130.0 130.3 129.5 130.3 131.4 131.8 133.1 134.4 135.9 137.6 139.2 140.5 141.9 143.8 145.2 146.8 148.2 149.0 149.2 149.9 150.0 149.7 149.8 148.9 147.9 146.3 144.6 143.7 142.6 140.6 138.9 137.2 135.9 134.3 133.5 131.9 131.0 130.9 130.3 130.2 130.6 131.4 133.0 135.0 137.3 139.4 143.4 146.1 149.4 152.8 156.0 159.0 162.1 164.8 166.6 168.4 169.0 170.2 169.6 169.6 168.0 166.5 164.2 161.7 159.2 155.9 152.9 149.9 146.0 142.9 140.0 137.1 134.9 133.0 131.7
130.2 130.0 130.1 131.2 131.8 133.9 136.2 138.8 141.3 144.3 147.4 151.1 154.5 157.3 161.0 163.4 165.6 167.4* 169.0* 169.6 170.2 169.6 169.2 167.0 165.4 163.9 161.0 158.2 154.3 151.5 148.2 144.9 141.4 139.0 136.1 133.4 132.8 130.9 130.5 129.8 130.2 131.7 133.1 134.6 137.3 139.6 142.4 146.6 149.2 153.1 156.5 159.4 162.5 164.7 166.7 168.3 169.5 170.0 169.6 169.4 168.2 167.5 164.9 161.9 159.4 155.7 152.9 150.1 146.3 143.4 139.9 137.4 135.0 132.2 131.2 131.0 129.8 130.4 130.9 131.0 132.2 133.1 134.1 135.9 137.4 138.7 140.5 141.9 143.8 145.3 146.4 147.3 149.0 149.8 149.6 150.0 149.7 148.7 149.4 147.9
146.3 145.7 144.1 142.7 140.8 139.1 137.7 135.7 134.4 132.7 131.6 131.1 130.5 129.6 130.1 130.7 131.0 132.8 135.4 137.0 140.2 143.3 146.3 149.6 153.1 156.3 159.3 161.6 164.7 166.4 168.7 170.0 170.3 169.3 169.7 168.3 166.3 164.2 162.4 159.1 156.2 152.9 149.9 145.4 143.4 139.8 137.1 135.0 133.0 130.7 130.6 130.0 129.8 130.7 131.6 134.1 136.4 138.4 141.3 144.2 147.7 150.9 154.6 158.3 161.0 163.7 165.4 167.8 168.7 169.5 170.2 169.7 169.6 167.6 165.6 163.6 160.4 158.0 155.0 151.2 147.8 145.0 141.1 138.7 135.8 133.9 131.8 131.0 130.3 130.5 130.3 131.5 132.4 134.6 137.3 139.6 143.0 146.0 149.7 153.1
156.0 159.5 161.9 164.6 166.8 168.4 169.5 170.4 169.7 169.3 167.7 166.9 164.2 161.9 159.1 156.3 152.8 149.5 146.3 142.9 140.0 137.0 134.7 132.5 131.7 130.7 130.2 130.2 130.2 131.2 131.4 132.3 133.9 136.2 137.4 139.4 140.4 142.6 144.4 145.7 146.8 148.2 148.6 150.0 149.5 149.8 149.9 149.2 149.3 148.0 146.5 145.9 144.3 142.2 141.1 139.3 137.2 135.6 134.4 133.3 132.4 131.5 130.3 129.5 129.5 130.9 131.7 133.2 134.9 137.3 140.1 143.2 146.3 149.3 152.5 156.2 159.2 162.5 164.3 166.1 167.7 169.4 170.4 169.8 169.2 168.4 167.1 164.9 162.4 159.5 156.1 152.9 149.7 146.8 142.4 139.8 137.4 134.8 132.9 131.3
130.2 130.2 130.5 130.7 132.2 134.2 135.8 138.6 141.1 145.1 148.4 151.2 155.2 158.0 160.2 163.5 165.7 167.7* 169.1* 169.6 170.3 169.8 169.5 167.5 164.9 164.0 160.9 157.2 154.4 151.0 148.2 144.4 141.8 138.4 136.3 133.6 131.7 131.0 130.1 130.2 129.9 131.1 132.8 135.5 137.4 139.5 142.1 146.8 149.7 152.5 156.5 159.5 162.7 164.6 166.5 168.5 169.0 169.8 169.6 169.2 167.9 166.2 164.2 162.2 159.3 156.2 153.1 149.8 146.4 143.7 140.1 137.4 134.7 133.2 131.8 129.5 130.3 129.7 130.5 131.1 131.5 132.6 134.2 136.5 136.9 138.8 140.5 142.2 144.2 146.0 146.7 148.0 148.7 149.9 149.8 150.2 149.8 149.8 148.7 147.6
147.3 144.8 143.9 142.2 140.4 139.6 137.4 135.6 134.0 133.1 131.9 131.0 130.2 130.5 130.1 130.4 131.0 132.7 135.1 137.0 140.2 143.0 146.4 149.7 152.8 156.1 159.2 162.3 165.3 166.9 167.9 170.0 169.9 169.7 169.4 168.3 166.7 164.6 162.1 159.6 156.7 153.0 150.1 146.5 143.4 140.1 137.3 135.1 132.6 131.4 130.1 130.3 130.2 131.0 132.0 133.6 136.3 138.5 141.4 144.6 148.0 151.3 154.3 157.4 161.0 163.3 165.6 167.3 169.2* 169.9 169.8 169.2 169.4 167.4 165.3 163.2 160.4 157.7 154.4 150.9 148.1 144.4 140.9 138.7 135.8 133.5 131.6 130.6 130.0 129.9 130.3 131.8 133.2 135.0 137.4 139.9 142.6 146.4 150.0 152.7
156.0 159.1 161.7 164.7 166.3 168.7 169.9 170.0 169.9 169.1 168.5 166.7 164.1 161.8 159.4 156.0 153.1 149.7 146.7 143.0 140.3 137.6 135.3 132.8 131.5 131.2 130.0 129.9 130.5 130.7 131.7 132.9 134.2 136.0 137.0 138.9 140.7 142.2 144.1 146.0 146.4 147.6 148.6 149.3 149.7 150.1 150.4 150.2 148.7 147.2 147.2 145.4 143.8 142.6 140.6 138.9 137.0 136.0 134.5 132.7 131.7 131.4 130.2 130.0 129.8 130.4 131.7 132.9 135.2 137.4 139.4 143.0 146.2 149.1 153.2 156.2 159.1 162.2 164.9 166.9 168.1 169.4 170.7 169.5 169.4 168.3 167.1 164.8 162.2 159.2 156.6 152.9 149.6 146.3 143.2 140.0 137.3 135.1 132.7 131.3
130.5 130.2 130.3 130.7 131.8 133.7 135.9 138.9 141.7 144.6 147.6 150.9 154.6 157.9 160.8 163.3 165.8 166.9* 169.2* 170.2 170.1 169.8 168.8 167.8 165.4 163.2 160.8 157.3 154.7 151.4 147.9 144.5 142.0 138.4 136.1 134.1 132.1 131.2 130.2 130.1 130.4 131.6 132.7 135.1 137.6 139.7 142.6 145.9 149.3 153.1 156.2 159.8 162.6 164.1 166.5 168.2 169.9 170.2 170.2 169.1 168.9 166.3 164.6 161.8 159.0 156.3 152.7 149.8 146.4 143.0 140.2 137.6 135.2 132.6 131.6 130.7 129.9 130.0 130.8 131.2 131.9 133.4 134.6 136.3 137.2 139.2 140.0 142.1 144.4 145.1 146.6 147.7 148.9 149.8 150.3 150.0 150.0 149.7 149.1 147.8
147.1 144.9 144.0 141.9 140.5 138.7 137.8 136.2 134.5 133.1 131.3 130.5 130.5 130.3 130.2 130.2 131.2 133.1 135.5 137.5 140.0 143.0 146.4 149.7 152.5 156.6 159.4 162.3 164.4 167.0 168.6 169.2 170.2 169.7 168.8 168.5 166.4 164.4 161.8 159.2 156.1 153.0 149.7 146.7 143.2 140.2 137.4 135.1 133.2 131.5 130.1 129.7 130.2 130.8 132.0 133.7 135.8 138.9 141.7 144.2 148.0 151.3 154.4 158.1 160.8 163.4 165.4 167.8* 169.0* 169.8 169.8 170.2 168.0 167.1 165.2 163.0 160.4 157.6 154.5 151.3 148.3 144.8 141.5 138.5 136.1 134.1 131.9 131.4 130.2 130.3 129.7 131.5 132.8 135.3 137.6 140.1 143.2 143.1 139.6 137.1
135.3 132.6 131.1 130.3 130.4 130.1 130.0 130.9 132.1 133.3 134.8 135.9 137.5 138.7 140.5 141.9 143.8 145.5 146.7 147.6 148.9 149.7 150.2 149.4 149.1 149.1 148.9 148.1 146.9 145.4 144.0 142.2 140.4 138.7 138.3 135.7 134.5 133.2 132.2 131.0 130.7 130.7 129.8 130.3 131.1 132.8 134.5 137.4 140.2 143.4 146.6 149.5 153.0 155.9 159.3 162.1 164.7 166.6 168.0 169.7 169.9 169.5 168.9 168.5 166.1 164.8 162.5 159.4 156.4 153.1 149.4 146.3 142.5 140.2 137.4 134.9 133.2 131.4 129.9 130.4 130.2 130.7 131.9 133.7 136.1 138.2 141.5 144.5 148.1 151.2 154.8 157.5 160.8 163.3 166.0 167.6 169.2* 169.6 169.8 169.7
168.6 167.4 166.0 163.1 160.5 157.8 155.1 151.9 147.7 144.5 141.6 138.4 135.4 134.0 132.2 130.9 130.3 130.1 130.3 131.6 132.9 134.9 136.9 140.0 143.0 146.0 149.4 152.8 156.2 159.1 161.8 164.6 166.3 168.4 169.1 169.9 170.3 168.7 167.9 166.5 164.5 161.8 159.0 156.0 152.6 149.6 146.0 143.0 140.0 137.5 134.7 132.8 131.5 129.8 130.0 129.8 130.7 130.9 131.6 133.3 134.1 135.5 137.4 138.4 140.6 142.5 143.5 145.6 146.6 147.7 148.3 149.9 150.3 149.9 150.0 148.9 148.8 147.9 146.5 145.2 143.8 142.0 140.1 139.2 137.6 135.9 134.5 133.3 131.8 130.2 130.4 129.9 129.7 130.6 131.1 132.5 135.6 137.1 140.0 143.2
146.4 149.5 153.1 156.2 159.1 162.0 164.8 166.9 168.4 168.9 169.9 170.1 169.3 168.4 166.7 164.9 161.4 159.3 156.5 153.1 149.4 146.2 142.9 140.1 137.5 134.7 133.2 131.5 129.8 129.9 130.1 130.7 132.1 133.8 136.0 138.5 141.6 144.4 148.1 150.7 154.6 157.6 160.6 163.5 165.5 166.6 168.5* 169.7 169.9 169.6 168.7 167.7 165.7 163.1 160.5 158.0 154.6 151.4 147.9 144.7 141.3 138.3 135.7 133.6 132.6 131.0 130.2 130.0 130.0 131.6 132.4 135.2 137.1 139.6 143.5 146.0 149.5 152.9 155.7 159.4 161.7 164.5 166.3 168.7 169.4 170.4 169.8 169.4 168.4 166.7 164.5 162.4 159.4 156.2 153.2 148.8 145.9 143.2 139.9 137.2
134.4 132.8 131.8 130.3 129.7 130.0 130.7 130.9 131.4 133.1 134.2 135.8 136.8 138.6 140.5 142.4 144.4 145.8 147.0 148.1 149.1 149.6 150.0 149.9 149.7 149.8 148.4 147.7 146.6 145.4 143.7 142.1 140.4 138.7 137.2 136.7 133.9 133.7 131.5 131.1 130.4 130.3 129.9 130.1 131.2 132.8 134.4 137.2 140.0 142.6 145.9 149.8 152.6 156.0 159.1 161.9 164.7 166.7 168.9 169.3 170.0 169.7 169.7 167.8 166.4 164.5 162.9 159.9 156.8 152.9 149.1 146.4 143.3 139.8 137.8 135.4 132.4 131.3 130.4 129.9 130.1 130.9 132.0 134.6 135.9 138.2 141.8 144.9 147.6 151.0 154.3 157.1 160.3 163.5 165.3 167.5* 168.8* 169.5 170.1 169.8
169.3 167.6 165.5 163.9 160.8 157.9 154.7 151.2 147.6 145.0 141.3 138.5 136.3 134.1 132.1 131.4 130.1 130.7 130.8 131.5 132.8 135.2 136.7 140.2 143.2 146.7 150.0 153.0 156.3 159.0 162.3 164.4 166.3 168.8 169.9 169.9 170.0 170.1 167.9 167.1 164.5 162.3 159.2 156.6 153.3 149.5 146.6 143.3 140.4 136.9 135.1 132.9 131.5 130.0 130.7 130.1 130.6 130.6 131.9 133.1 134.3 135.4 137.4 138.8 140.9 141.9 144.2 145.1 146.4 148.0 148.9 149.6 149.7 149.9 149.6 149.8 148.2 147.5 146.3 145.5 143.4 142.5 140.1 138.4 137.4 135.9 134.2 133.4 131.8 130.9 130.4 130.5 130.0 131.0 131.8 133.2 135.1 137.6 140.1 142.3
146.3 149.5 152.6 155.6 159.3 161.8 164.6 166.4 168.4 169.1 170.0 169.9 169.2 168.2 166.7 163.8 161.5 159.3 156.2 153.0 149.7 146.0 143.4 140.2 137.4 134.8 132.7 131.2 130.5 130.0 130.4 130.9 132.0 134.2 135.6 138.2 141.6 144.5 147.5 150.8 154.6 158.2 161.1 163.4 165.6 167.3* 169.5* 169.7 169.9 169.9 169.2 167.5 166.0 163.0 160.9 157.9 154.7 151.5 148.0 144.8 140.9 138.4 136.3 133.5 131.8 131.5 130.2 130.1 130.5 131.9 132.8 134.6 137.3 140.4 142.5 146.2 149.5 153.0 156.4 0.1 -0.5 -0.1 -0.0 -0.0 0.3 -0.1 -0.2 -0.0 0.0 0.2 -0.5 -0.4 -0.0 0.3 -0.0 0.1 0.5 0.0 0.1 -0.0
0.3 0.2 -0.1 0.2 0.1 -0.1 0.2 0.6 -0.3 -0.3 -0.0 -0.1 0.1 -0.0 0.0 0.3 0.4 -0.6 0.2 0.0 0.2 0.0 0.1 -0.1 -0.2 -0.0 0.2 0.0 -0.0 0.4 0.3 -0.3 -0.2 -0.1 0.1 0.3 -0.5 0.4 0.0 0.1 0.2 0.1 0.1 0.3 0.4 -0.3 -0.5 -0.3 0.1 -0.1 -0.1 -0.1 -0.3 0.2 -0.0 0.1 0.2 0.4 0.6 -0.2 0.4 0.1 0.1 0.3 -0.2 -0.0 0.3 0.2 0.5 0.2 0.0 -0.0 0.2 -0.5 0.4 0.1 -0.2 0.0 0.2 -0.4 0.3 -0.6 0.4 -0.1 0.1 -0.1 -0.2 0.3 -0.3 -0.0 0.2 -0.4 0.2 -0.3 0.3 -0.1 0.4 -0.0 -0.3 0.3
0.4 0.3 -0.4 -0.3 0.3 0.1 -0.1 -0.1 0.1 -0.6 -0.4 -0.4 0.3 -0.1 -0.6 -0.0 -0.1 -0.2 -0.4 -0.3 0.1 -0.1 0.2 0.4 -0.1 -0.5 -0.3 0.0 0.2 -0.1 -0.0 0.1 0.4 0.2 -0.1 -0.2 -0.0 -0.2 -0.3 0.3 0.1 -0.3 0.1 -0.3 -0.3 -0.5 -0.4 -0.1 0.1 -0.0 0.1 0.0 -0.1 0.3 -0.3 -0.3 0.6 0.1 0.1 0.8 -0.3 0.5 -0.0 -0.1 -0.3 -0.0 0.2 -0.0 -0.1 0.1 0.4 0.0 -0.1 -0.1 0.1 -0.2 0.4 -0.2 0.3 -0.1 0.2 -0.3 -0.1 -0.3 -0.2 -0.0 -0.4 0.6 0.5 0.3 -0.0 -0.2 -0.5 0.2 -0.4 -0.0 -0.2 -0.0 0.5 -0.0
-0.1 0.3 -0.2 -0.6 -0.2 -0.1 -0.2 0.3 0.4 -0.3 0.0 0.1 -0.1 -0.2 0.1 -0.1 0.5 -0.0 -0.0 0.1 0.1 -0.1 0.2 0.2 0.1 0.1 -0.4 -0.1
