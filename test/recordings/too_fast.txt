0.4 0.4 0.0 -0.2 -0.3 0.0 -0.3 -0.4 0.1 0.0 0.2 -0.3 0.0 -0.0 -0.5 0.2 0.1 0.7 0.1 -0.0 0.4 0.1 0.3 -0.1 0.1 0.3 0.2 0.0 -0.3 0.1 0.0 0.2 0.1 0.3 -0.0 0.1 0.2 -0.3 -0.1 -0.2 0.6 -0.0 0.2 0.2 -0.1 -0.5 0.3 -0.1 0.2 -0.4 -0.1 0.4 0.4 -0.4 -0.4 -0.0 0.2 0.0 0.1 -0.3 0.2 0.3 -0.1 -0.4 -0.2 0.2 -0.5 -0.0 -0.3 -0.0 -0.1 0.0 0.5 0.1 0.4 -0.0 -0.1 0.1 -0.9 -0.0 0.0 -0.4 0.1 -0.2 -0.7 -0.1 -0.3 -0.2 -0.0 0.4 0.0 -0.0 0.1 -0.5 0.4 -0.3 0.1 -0.3 -0.3 -0.1
0.6 0.2 -0.2 -0.1 -0.3 -0.0 -0.2 0.2 -0.4 -0.1 -0.3 -0.2 0.2 0.0 0.2 0.4 0.3 -0.4 0.2 -0.5 -0.0 0.6 -0.1 -0.1 0.1 0.0 0.0 -0.2 0.3 0.3 -0.1 0.1 0.2 0.3 0.1 0.2 -0.1 -0.3 -0.1 0.3 0.3 0.0 -0.2 0.1 0.5 0.4 -0.2 -0.0 -0.4 -0.3 0.1 0.0 0.3 0.4 0.3 0.4 -0.2 -0.3 0.2 0.8 0.1 -0.3 0.1 0.4 -0.3 0.2 -0.2 0.4 0.2 0.1 0.6 -0.1 -0.2 0.6 -0.3 0.7 -0.0 -0.3 -0.0 0.0 0.1 -0.1 0.3 -0.7 -0.2 -0.1 0.5 -0.6 -0.1 -0.3 -0.2 0.2 0.1 0.4 -0.2 0.1 0.4 0.3 -0.1 0.3
-0.3 0.5 0.0 -0.0 0.1 0.3 0.5 -0.0 -0.1 0.2 -0.3 -0.5 0.3 -0.1 0.3 -0.3 -0.9 0.1 0.0 0.5 0.2 0.1 0.2 -0.1 0.0 -0.4 0.2 -0.2 -0.1 0.2 0.3 -0.3 0.6 -0.2 0.3 0.3 0.1 0.1 0.5 0.3 0.1 -0.5 -0.2 0.3 0.1 -0.3 -0.2 -0.1 0.2 0.1 0.3 -0.2 0.3 -0.2 -0.1 0.5 0.0 -0.0 -0.1 -0.1 0.5 0.4 0.2 0.1 0.3 -0.0 0.1 0.1 0.0 0.5 0.5 0.4 -0.6 0.6 0.2 -0.1 -0.0 0.3 0.4 0.3 0.0 0.0 0.2 -0.0 -0.3 -0.2 -0.0 0.1 0.7 -0.4 0.1 -0.0 0.1 0.4 0.4 -0.0 -0.2 -0.4 -0.0 0.4
-0.1 0.2 0.2 0.1 0.3 -0.0 -0.2 -0.4 0.3 -0.1 -0.1 0.3 -0.2 0.5 0.2 -0.2 -0.2 0.3 -0.4 -0.2 0.0 0.1 0.0 0.1 -0.1 -0.0 0.4 0.2 -0.1 0.5 -0.6 0.0 0.2 0.3 0.0 -0.1 0.2 -0.1 0.1 -0.9 0.1 -0.2 0.3 0.2 0.2 -0.1 0.1 -0.1 0.1 -0.0 -0.3 0.6 0.2 -0.6 0.3 -0.4 -0.1 -0.2 -0.2 0.1 -0.1 -0.4 -0.0 0.1 0.5 -0.1 -0.4 -0.1 0.2 -0.3 -0.2 0.2 -0.0 0.1 -0.2 -0.2 -0.1 -0.0 -0.1 0.1 0.2 0.2 0.1 -0.3 -0.3 0.2 0.0 0.0 -0.3 -0.1 -0.2 -0.3 -0.2 -0.4 0.0 0.3 -0.2 0.0 -0.3 0.2
0.6 -0.4 -0.1 0.4 0.1 0.0 -0.6 -0.0 0.3 0.4 0.2 -0.2 -0.2 -0.5 -0.3 0.3 -0.0 -0.4 0.4 -0.5 0.4 -0.1 0.1 0.2 0.1 0.4 0.0 -0.1 -0.2 -0.4 -0.2 0.3 0.2 0.4 0.8 0.2 0.2 -0.4 -0.1 0.7 0.2 -0.0 0.1 -0.6 -0.3 -0.4 -0.6 0.2 0.3 -0.1 0.1 -0.3 0.1 0.2 0.5 0.5 0.1 -0.0 -0.2 -0.2 0.2 0.2 0.0 0.5 0.2 0.0 -0.1 0.0 -0.3 -0.3 0.1 -0.2 -0.1 0.4 -0.1 0.4 -0.0 0.5 0.1 -0.5 0.4 -0.1 -0.6 0.0 0.0 -0.4 -0.2 0.2 0.4 0.3 0.4 0.3 -0.7 -0.2 0.1 -0.8 0.2 0.3 -0.2 -0.1
555.9 554.8 552.5 549.1 543.8 537.7 529.4 520.2 509.4 497.6 486.1 475.3 464.6 455.6 447.9 441.5 436.2 432.3 429.4 426.0 424.1 421.3 419.1 416.0 413.1 408.6 405.2 400.7 394.8 389.0 383.1 376.8 370.3 364.7 358.4 354.2 349.2 345.9 344.8 343.9 344.9 347.4 349.6 352.0 354.0 354.9 354.4 352.4 349.6 343.7 337.5 329.1 321.2 312.1 304.0 296.7 290.0 284.7 282.0 280.7 281.1 282.3 285.3 288.7 291.7 295.4 297.5 299.0* 298.5* 296.4 292.1 287.6 281.1 273.6 266.0 258.0 251.3 245.4 240.6 237.1 236.4 236.4 237.7 241.0 244.4 249.1 253.4 257.0 258.8 259.4 259.2 257.3 253.0 248.0 241.5 234.7 227.2 220.0 214.3 210.1
205.8 203.8 204.3 203.7 203.9 204.9 205.7 207.6 208.4 208.9 209.1 208.7 208.1 205.9 204.1 200.6 197.5 194.3 191.0 188.2 186.0 184.0 182.0 182.5 183.6 186.9 190.4 195.0 200.5 205.3 209.1 212.2 213.7 213.7 211.2 208.0 203.6 197.8 191.2 184.3 179.2 173.5 169.3 167.7 166.8 167.7 170.2 174.0 178.3 183.8 189.1 193.9 197.6 199.5* 200.5* 199.7 197.2 192.9 187.5 181.6 175.8 169.6 164.3 159.2 156.7 155.8 155.4 157.7 161.1 166.5 171.4 176.7 182.1 186.3 189.8 191.6 191.5 189.6 186.5 181.9 176.4 169.5 164.0 158.3 153.5 150.0 148.2 148.0 148.3 149.3 150.5 152.4 154.6 156.3 158.5 159.7 160.3 160.4 160.4 159.2
158.3 155.7 152.7 150.3 147.6 145.5 144.0 142.9 142.3 143.6 146.1 150.4 154.3 160.4 165.8 170.6 175.4 178.2 180.3 181.1 178.9 175.7 171.0 164.6 159.3 153.3 148.0 143.1 139.8 139.5 139.4 141.1 144.2 149.0 154.0 160.3 165.6 170.4 174.1 176.6* 177.4* 176.2 174.0 169.8 164.6 158.6 153.2 147.6 142.6 138.2 136.5 136.5 137.4 140.6 144.3 149.8 155.3 160.2 166.0 170.4 173.3 174.7 175.3 172.9 169.7 164.4 158.7 153.3 147.7 142.2 138.4 135.7 134.2 134.5 135.1 137.1 139.1 140.9 142.9 145.0 147.0 148.8 149.2 150.0 148.7 147.9 146.6 144.7 141.7 139.6 137.9 135.7 133.3 133.2 133.8 134.3 138.0 141.5 147.9 152.9
159.1 164.3 167.4 170.7 172.6 171.6 170.0 166.1 162.0 155.9 149.9 144.7 139.8 135.5 133.1 132.2 132.8 135.0 139.4 144.1 149.4 155.9 161.3 165.9 169.1 171.3* 171.9* 170.5 167.1 162.8 157.9 152.1 146.5 140.5 136.7 133.8 131.9 131.8 133.8 136.4 141.3 147.4 152.1 157.9 163.6 167.3 170.0 170.9 171.1 168.1 164.5 159.1 154.3 148.2 142.7 138.2 134.0 131.3 130.7 131.5 132.9 133.8 136.1 138.4 141.0 142.6 144.8 146.3 146.7 146.8 146.3 145.1 143.5 140.6 139.0 136.2 133.9 132.3 130.9 130.7 131.5 132.5 136.3 141.6 146.8 153.0 158.0 163.4 166.5 169.5 170.8 170.1 167.7 163.3 158.0 152.5 146.2 141.7 136.9 132.7
131.5 130.2 132.1 134.6 138.5 144.4 149.7 156.2 160.9 165.6 168.6* 170.3* 169.9 168.6 165.2 160.4 154.9 149.7 143.2 138.1 134.4 131.5 129.9 130.9 133.1 136.7 141.9 147.1 153.2 158.5 164.2 167.3 169.8 170.4 169.4 166.4 162.6 157.3 150.8 145.8 139.9 136.0 132.4 130.4 129.6 130.3 131.8 133.8 135.7 139.0 140.8 142.8 144.2 145.5 146.1 145.9 145.2 144.0 141.4 139.8 137.7 134.7 133.0 131.4 130.2 130.5 130.9 133.9 137.5 142.3 148.2 153.8 158.9 164.6 167.8 170.1 169.5 169.1 166.1 161.5 155.7 150.6 144.6 139.4 135.0 131.6 130.2 130.4 132.6 135.5 140.8 145.2 151.3 157.5 161.7 166.5 169.1* 169.9* 169.4 167.7
163.3 158.7 153.1 147.5 141.0 136.3 132.6 130.6 130.3 131.4 133.8 138.4 143.1 149.0 154.4 160.3 164.4 168.3 170.0 170.5 168.2 164.9 161.0 155.5 149.5 143.5 138.9 133.8 131.3 130.5 130.2 131.2 132.6 134.5 136.9 139.1 141.0 142.8 144.6 145.5 146.2 146.1 144.9 142.9 141.2 138.9 136.4 134.7 132.6 131.1 129.8 129.3 131.2 134.7 138.6 143.9 149.5 155.6 160.8 165.7 168.3 169.8 170.2 168.2 164.8 160.2 154.6 148.9 143.2 138.0 133.3 131.6 129.9 130.5 132.8 136.4 141.2 147.1 153.2 158.5 163.5 166.7 169.6* 169.7* 169.1 166.0 161.9 156.6 150.9 145.4 139.7 135.4 132.4 130.0 130.1 131.7 134.7 139.3 144.7 150.7
156.0 161.4 165.6 169.0 169.6 169.6 167.8 164.2 159.1 153.5 147.4 142.1 137.2 132.9 131.1 130.1 130.3 131.2 133.1 134.8 137.3 139.4 142.0 143.1 144.7 146.4 146.3 145.9 144.0 142.8 140.8 138.5 135.8 134.2 132.1 130.3 130.8 130.3 132.5 135.2 139.7 145.7 151.5 156.8 162.2 165.8 168.3 170.3 169.0 167.3 163.7 158.6 153.4 147.2 141.6 136.6 133.0 130.7 129.7 131.1 133.7 138.8 143.4 148.5 154.8 159.5 164.6 168.5* 169.8* 170.2 168.2 165.3 160.8 154.7 149.3 144.4 138.3 134.7 131.9 130.1 130.7 132.6 135.8 140.9 146.4 151.8 157.6 162.3 166.6 169.1 169.7 168.6 166.9 163.1 157.5 152.1 146.1 139.9 136.6 132.6
130.0 130.4 130.8 132.2 133.7 135.7 138.3 140.1 142.4 143.7 145.0 146.0 146.0 144.7 143.9 142.3 139.5 137.4 135.7 132.9 131.7 130.7 130.1 130.7 133.1 136.7 141.5 146.6 153.0 158.3 163.8 167.8 169.7 169.3 169.2 166.2 161.8 156.6 151.6 145.2 140.0 135.4 132.4 129.5 130.5 131.5 134.7 139.5 144.7 149.7 156.4 161.4 165.4 168.4* 169.5* 169.8 168.0 163.8 159.1 153.3 147.7 141.9 137.3 133.9 131.2 130.3 130.6 133.6 137.0 142.0 148.1 153.7 160.0 164.1 167.4 169.8 169.6 168.8 166.1 161.4 156.0 150.8 144.3 139.4 134.7 131.8 129.9 130.3 131.0 132.7 133.9 136.3 138.0 140.6 142.9 144.1 145.5 145.7 145.9 145.0
143.2 141.6 139.0 136.9 134.8 132.8 131.3 130.8 129.8 131.1 133.3 138.2 142.7 148.6 154.4 160.1 164.5 167.8 169.7 169.7 168.3 164.8 160.6 155.0 149.8 144.1 138.8 134.4 131.2 130.2 130.0 131.7 135.7 141.2 146.3 152.6 157.5 163.1 167.1 169.4* 170.1* 169.5 166.5 163.3 157.4 151.9 146.3 140.5 136.5 132.7 130.2 130.6 131.8 134.2 139.1 144.2 149.4 155.2 160.8 165.5 168.7 170.3 169.6 167.4 164.1 160.5 154.9 149.1 143.0 137.9 134.0 131.3 130.0 130.0 130.7 132.7 134.5 137.3 138.8 140.8 142.8 144.8 146.3 145.9 145.3 144.6 143.3 141.1 138.8 136.5 133.9 132.2 131.0 130.7 129.5 131.6 135.0 139.2 144.6 150.3
155.9 161.6 166.1 168.5 170.1 169.9 167.3 164.0 158.9 154.2 148.4 142.2 137.9 133.6 130.3 130.1 130.9 133.5 137.5 142.1 148.3 153.8 159.8 164.0 166.8 170.1* 170.1* 168.0 165.5 161.2 156.5 150.2 145.0 139.1 135.1 131.5 129.8 130.5 132.0 135.6 139.5 145.1 151.2 157.6 162.2 165.7 167.9 170.5 169.5 166.7 163.7 158.8 153.6 147.1 141.3 136.9 132.5 130.5 129.7 130.3 131.1 132.7 134.9 137.6 139.8 142.0 144.0 145.4 146.0 146.6 145.4 144.2 142.1 140.5 138.3 134.6 133.7 131.4 130.7 130.1 130.1 132.1 135.9 141.5 145.9 152.0 157.7 162.7 167.0 169.8 170.0 169.3 166.6 163.2 157.7 152.3 146.2 141.1 136.0 132.2
131.0 129.5 131.5 134.2 138.3 144.4 149.7 155.3 160.4 165.2 168.3* 169.8* 169.5 168.4 164.6 159.9 154.2 148.5 143.2 137.7 134.0 131.1 130.1 130.7 132.8 136.5 141.5 147.3 153.6 158.8 163.0 167.8 169.3 169.8 168.9 166.2 162.2 157.0 151.2 145.8 140.5 135.5 132.6 130.6 130.4 130.8 132.0 134.0 135.6 138.2 140.1 142.8 144.3 145.6 145.9 145.6 145.3 143.5 141.6 139.5 137.3 134.9 132.6 131.0 130.6 129.9 130.8 133.1 137.5 142.4 147.7 153.2 159.8 163.8 167.2 169.4 169.6 168.6 165.5 161.1 156.4 150.2 144.1 139.4 134.7 131.4 129.7 130.1 131.9 135.3 139.8 145.8 151.6 157.1 162.3 166.0 168.5* 170.1* 169.8 166.9
163.2 158.3 152.5 147.2 141.2 137.0 133.4 130.7 130.0 130.9 134.1 137.9 142.6 148.5 154.7 159.9 164.7 168.0 170.2 169.8 168.6 165.5 161.1 155.3 149.7 144.6 138.5 134.1 131.4 129.7 129.9 130.9 132.3 134.6 136.2 138.8 141.2 143.0 144.9 146.3 145.7 145.4 144.5 142.9 140.9 139.0 137.0 135.0 132.4 130.4 130.6 130.1 131.3 134.7 138.6 143.8 149.3 155.7 161.0 164.9 168.1 170.2 169.5 167.8 164.3 159.9 154.8 148.8 143.3 138.1 133.2 131.1 130.0 130.1 133.1 136.6 141.3 147.2 153.2 158.7 163.2 167.1 170.1* 169.6* 168.9 166.2 162.5 157.2 151.3 145.3 140.4 135.4 132.1 130.3 130.4 131.7 134.9 139.5 144.4 150.3
156.2 161.6 165.8 168.5 169.6 169.5 167.4 164.3 159.5 153.8 147.6 141.9 137.3 133.5 131.0 129.9 130.5 130.7 133.2 135.4 137.2 139.6 141.6 143.9 144.7 145.7 146.1 145.0 144.4 142.7 140.5 138.0 136.4 133.6 132.0 130.9 130.1 130.6 132.1 135.5 140.0 145.6 151.1 157.2 162.4 165.9 168.4 169.6 169.1 167.3 163.4 159.1 153.4 146.6 141.4 136.5 133.4 130.9 130.3 130.9 134.4 137.6 143.0 148.5 154.3 160.1 164.3 168.1* 169.9* 169.9 168.5 165.5 161.0 155.0 149.8 144.1 138.5 134.2 131.8 130.3 130.5 132.9 136.3 141.3 146.1 152.4 157.2 162.6 167.2 168.9 170.0 169.0 166.8 163.1 158.2 152.0 146.4 141.0 136.4 132.4
130.8 129.6 130.6 131.3 133.3 135.3 138.4 140.7 142.5 144.1 144.7 145.4 145.9 145.4 144.0 141.8 139.6 137.7 135.9 133.4 131.5 130.4 130.1 130.7 132.5 137.1 141.6 147.2 152.8 158.8 163.7 166.9 169.7 169.8 168.3 166.4 161.8 156.8 151.0 145.4 139.9 135.5 132.2 130.8 130.3 131.9 135.0 139.5 144.9 150.5 155.8 161.1 165.8 168.5* 169.8* 169.4 167.3 164.3 159.5 153.4 148.0 142.2 137.1 133.7 130.9 130.0 130.6 133.6 137.3 142.3 147.7 154.2 158.3 163.6 167.0 169.2 169.6 168.4 165.6 161.5 156.6 150.6 144.7 139.2 135.0 132.0 129.9 130.6 130.8 132.4 133.3 136.2 138.4 141.2 143.1 144.6 145.7 145.9 145.5 145.2
143.0 141.2 138.8 136.5 134.5 132.9 130.9 130.5 129.5 130.9 133.6 138.1 143.4 148.1 154.6 160.5 164.6 168.4 170.1 169.9 167.8 164.9 161.2 155.1 149.3 143.7 139.0 134.4 130.9 129.9 130.6 132.8 136.5 140.9 146.4 151.8 157.6 162.3 166.6 169.3* 170.0* 168.9 166.8 163.0 158.1 151.4 145.5 140.4 136.2 132.8 130.7 130.1 131.5 134.3 138.4 143.5 150.5 155.3 160.9 165.3 168.5 169.8 170.0 168.5 164.4 159.8 154.3 148.6 142.7 138.0 134.0 131.5 130.4 130.1 131.2 132.4 134.6 136.9 139.3 141.4 143.0 145.1 145.7 145.6 145.0 144.7 142.3 141.0 139.0 136.3 134.2 132.3 130.7 130.2 129.6 131.9 135.1 139.3 144.9 150.4
155.7 161.8 165.7 168.4 169.8 169.5 167.6 163.6 159.3 153.6 148.1 142.2 137.4 133.1 131.0 129.9 131.2 133.5 137.6 142.1 147.7 153.7 159.0 163.9 167.9 169.2* 169.8* 168.6 166.2 162.0 156.0 150.3 144.7 139.1 134.3 131.9 130.3 130.4 132.2 135.5 139.8 145.6 151.2 157.0 161.8 166.2 168.9 169.7 169.1 167.0 163.4 158.3 152.6 147.1 141.1 136.7 132.6 130.6 130.3 129.8 131.1 133.0 135.2 137.2 139.5 141.8 143.5 145.2 145.7 145.9 145.3 144.3 142.1 140.0 138.0 134.9 133.5 131.5 130.8 129.9 130.2 132.8 135.8 140.5 146.4 151.5 157.7 163.0 166.3 169.4 169.9 169.0 166.2 163.2 158.1 152.0 146.4 140.2 136.0 132.6
130.2 129.9 131.3 134.1 138.1 144.0 149.8 155.5 160.9 165.4 168.2* 169.0* 169.7 167.7 164.2 160.1 154.3 148.4 143.7 137.8 133.9 131.3 130.2 130.6 133.0 136.6 141.3 147.0 153.1 158.7 163.5 166.7 169.3 170.1 168.8 166.3 162.1 157.3 150.6 145.5 140.3 135.6 131.9 130.2 130.0 130.8 132.2 133.5 136.2 138.3 139.9 142.5 144.2 145.2 146.0 145.8 145.0 143.5 141.8 139.3 137.3 134.4 132.9 131.2 130.2 130.1 130.7 132.4 136.8 142.2 147.8 153.6 159.1 164.2 167.5 169.3 169.7 168.9 165.7 161.5 156.2 150.5 144.5 139.0 134.6 131.5 130.7 130.5 132.1 135.4 139.5 145.7 150.7 157.3 161.9 165.8 169.3* 169.7* 169.3 167.1
162.9 158.6 152.5 147.0 141.1 137.1 132.9 131.1 129.9 131.2 134.0 137.9 142.9 149.1 154.7 160.0 164.8 167.1 169.4 170.0 168.2 165.1 160.3 155.3 150.0 143.7 138.3 134.2 131.7 129.9 129.7 131.1 132.3 134.3 136.0 138.5 141.0 143.2 145.2 146.1 146.3 145.9 145.0 143.3 141.3 138.7 136.4 134.7 132.1 130.8 130.1 130.1 131.2 134.2 138.4 143.6 149.5 156.4 160.4 165.9 167.9 169.9 169.7 168.1 164.5 159.7 154.4 148.6 142.6 137.9 133.8 130.7 129.6 130.9 132.6 136.4 141.3 146.9 153.1 158.6 164.0 167.0 169.5* 169.8* 169.2 165.7 161.8 156.9 152.1 146.1 140.6 135.4 131.6 130.4 130.5 131.5 135.4 139.9 144.1 150.3
156.1 161.3 165.6 168.6 169.9 170.3 167.4 163.6 159.6 154.0 147.6 142.0 137.0 132.7 130.5 130.1 129.9 131.3 132.8 134.7 137.3 139.6 142.1 143.7 144.8 146.3 146.1 145.6 144.4 142.5 140.2 138.5 135.6 133.6 132.2 131.0 130.1 130.9 132.0 136.1 140.4 145.5 151.2 157.3 161.6 166.4 169.1 170.5 169.8 167.2 163.5 158.2 153.1 146.9 141.1 137.1 133.4 130.6 130.1 131.8 133.4 138.4 142.9 148.9 154.5 160.5 164.9 167.9* 170.1* 170.1 168.7 164.8 161.0 155.4 149.7 143.4 139.2 134.3 131.5 129.6 130.4 132.5 136.0 140.4 146.4 152.0 158.0 162.4 167.0 168.8 169.7 169.3 166.8 162.9 157.6 152.0 146.0 141.1 135.5 132.1
130.1 130.2 130.1 132.0 132.9 135.0 137.9 140.3 142.2 144.5 145.2 145.8 145.8 145.6 143.8 142.6 140.2 137.8 135.5 133.6 131.7 129.7 130.1 130.6 132.5 136.1 141.5 146.8 152.9 158.3 163.5 166.8 169.4 170.0 168.8 166.1 162.2 156.2 150.7 145.5 140.0 135.5 132.2 130.0 130.5 132.0 135.0 139.2 144.4 150.2 156.3 161.4 165.9 168.7* 169.8* 169.9 167.1 163.6 159.4 153.6 147.5 141.8 137.3 133.7 131.3 130.0 130.8 133.1 137.8 142.2 147.8 154.0 159.6 164.0 167.9 169.2 170.1 168.8 165.8 161.6 156.2 150.6 144.0 139.1 135.1 131.4 129.9 130.7 130.9 132.3 134.1 136.7 138.4 140.5 142.9 144.9 145.0 146.0 145.6 144.9
143.5 0.1 -0.5 -0.1 -0.0 -0.0 0.3 -0.1 -0.2 -0.0 0.0 0.2 -0.5 -0.4 -0.0 0.3 -0.0 0.1 0.5 0.0 0.1 -0.0 0.3 0.2 -0.1 0.2 0.1 -0.1 0.2 0.6 -0.3 -0.3 -0.0 -0.1 0.1 -0.0 0.0 0.3 0.4 -0.6 0.2 0.0 0.2 0.0 0.1 -0.1 -0.2 -0.0 0.2 0.0 -0.0 0.4 0.3 -0.3 -0.2 -0.1 0.1 0.3 -0.5 0.4 0.0 0.1 0.2 0.1 0.1 0.3 0.4 -0.3 -0.5 -0.3 0.1 -0.1 -0.1 -0.1 -0.3 0.2 -0.0 0.1 0.2 0.4 0.6 -0.2 0.4 0.1 0.1 0.3 -0.2 -0.0 0.3 0.2 0.5 0.2 0.0 -0.0 0.2 -0.5 0.4 0.1 -0.2 0.0
0.2 -0.4 0.3 -0.6 0.4 -0.1 0.1 -0.1 -0.2 0.3 -0.3 -0.0 0.2 -0.4 0.2 -0.3 0.3 -0.1 0.4 -0.0 -0.3 0.3 0.4 0.3 -0.4 -0.3 0.3 0.1 -0.1 -0.1 0.1 -0.6 -0.4 -0.4 0.3 -0.1 -0.6 -0.0 -0.1 -0.2 -0.4 -0.3 0.1 -0.1 0.2 0.4 -0.1 -0.5 -0.3 0.0 0.2 -0.1 -0.0 0.1 0.4 0.2 -0.1 -0.2 -0.0 -0.2 -0.3 0.3 0.1 -0.3 0.1 -0.3 -0.3 -0.5 -0.4 -0.1 0.1 -0.0 0.1 0.0 -0.1 0.3 -0.3 -0.3 0.6 0.1 0.1 0.8 -0.3 0.5 -0.0 -0.1 -0.3 -0.0 0.2 -0.0 -0.1 0.1 0.4 0.0 -0.1 -0.1 0.1 -0.2 0.4 -0.2
0.3 -0.1 0.2 -0.3 -0.1 -0.3 -0.2 -0.0 -0.4 0.6 0.5 0.3 -0.0 -0.2 -0.5 0.2 -0.4 -0.0 -0.2 -0.0 0.5 -0.0 -0.1 0.3 -0.2 -0.6 -0.2 -0.1 -0.2 0.3 0.4 -0.3 0.0 0.1 -0.1 -0.2 0.1 -0.1 0.5 -0.0 -0.0 0.1 0.1 -0.1 0.2 0.2 0.1 0.1 -0.4 -0.1 0.0 -0.1 0.3 0.1 -0.0 -0.2 -0.1 -0.1 0.5 -0.4 0.3 -0.1 0.5 0.3 -0.3 0.1 -0.4 0.2 -0.0 -0.3 -0.0 0.2 0.7 0.3 0.1 -0.0 -0.7 -0.4 -0.7 -0.4 0.3 0.4 0.1 -0.1 0.2 0.7 0.0 0.4 0.4 -0.2 0.0 -0.3 0.1 -0.1 -0.3 0.2 -0.0 -0.1 0.3 0.1
0.4 0.5 -0.4 0.1 -0.5 0.3 0.6 -0.3 0.4 0.2 0.1 -0.7 -0.3 -0.1 0.0 0.0 0.2 0.0 -0.1 -0.3 -0.2 -0.1 0.7 -0.1 -0.0 0.3 0.2 0.2 0.0 0.5 -0.2 0.4 0.5 0.1 -0.2 -0.2 0.1 -0.6 0.4 -0.3 -0.4 0.1 0.0 -0.3 0.4 -0.4 -0.2 -0.5 0.5 0.2 -0.4 0.2 -0.2 -0.3 -0.1 -0.6 0.1 -0.0 0.4 -0.3 -0.4 -0.3 -0.2 0.2 0.7 0.2 0.1 -0.3 -0.4 -0.4 0.2 0.3 -0.1 -0.4 0.2 -0.0 -0.2 -0.5 -0.6 0.5 -0.1 0.1 0.1 0.3 0.7 -0.1 0.4 -0.3 -0.4 -0.0 -0.6 -0.5 -0.2 0.2 -0.1 -0.5 -0.0 -0.2 -0.2 -0.2
-0.0 0.2 0.2 0.0 -0.3 -0.5 0.6 0.5 -0.5 0.1 0.1 0.0 0.1 -0.1 0.4 0.1 0.3 0.1 0.1 -0.1 0.4 -0.6 0.4 -0.1 0.1 -0.2 -0.5 -0.3 0.1 -0.1 0.1 -0.3 -0.5 -0.0 -0.1 -0.2 0.4 -0.5 0.0 -0.1 0.4 0.0 0.1 0.1 0.1 -0.1 -0.0 0.3 0.7 -0.3 0.1 -0.3 0.6 0.5 0.1 0.4 0.1 -0.4 0.5 -0.5 -0.3 0.4 0.3 0.2 -0.1 -0.2 -0.4 0.4 0.2 0.7 0.1 0.2 -0.2 -0.1 0.2 -0.2 0.3 0.3 -0.4 0.2 0.1 0.1 -0.1 0.3 0.1 0.2 0.1 -0.2 -0.3 0.5 0.5 -0.0 0.3 0.4 0.5 0.3 -0.0 0.2 -0.1 0.1
