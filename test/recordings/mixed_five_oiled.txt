0.0 0.4 -0.3 0.3 -0.1 -0.1 0.6 0.0 -0.0 0.2 0.3 -0.0 0.2 -0.3 -0.1 -0.1 -0.4 -0.5 -0.5 -0.1 -0.1 -0.1 0.0 -0.4 -0.0 0.1 0.2 -0.3 -0.1 -0.6 -0.2 -0.7 -0.4 0.3 -0.7 0.2 0.1 -0.1 0.1 0.2 0.3 -0.1 -0.2 -0.2 -0.3 -0.0 -0.2 0.3 -0.6 -0.3 -0.3 -0.6 0.6 -0.7 -0.1 -0.2 0.5 -0.6 0.3 -0.2 -0.0 -0.2 0.2 -0.3 -0.0 0.1 0.6 -0.7 0.5 0.3 -0.1 0.1 -0.1 0.5 0.1 -0.1 -0.1 -0.1 -0.1 -0.3 0.6 -0.6 -1.1 -0.0 -0.0 0.1 -0.1 -0.0 0.1 0.3 -0.1 -0.1 0.6 0.2 -0.3 0.7 0.2 -0.2 -0.4 0.1
-0.2 -0.3 -0.4 -0.2 0.3 -0.1 -0.4 0.2 0.0 0.3 0.4 -0.1 -0.0 -0.0 -0.3 0.2 0.4 0.1 -0.1 -0.1 -0.2 -0.2 -0.1 -0.3 -0.1 -0.5 0.1 0.0 -0.3 -0.7 -0.0 0.3 -0.2 -0.1 -0.2 0.2 -0.3 0.3 -0.1 0.3 0.0 -0.1 -0.4 -0.2 -0.1 0.2 0.1 -0.2 0.1 0.3 -0.0 -0.1 -0.1 0.2 0.2 -0.3 0.1 -0.1 -0.2 0.4 0.2 -0.2 0.0 0.2 -0.2 -0.0 0.2 -0.5 0.1 0.2 0.2 -0.4 0.1 -0.3 0.2 0.2 0.1 -0.2 -0.2 0.3 -0.3 0.1 0.2 -0.1 0.7 0.0 0.6 -0.6 -0.7 0.3 0.2 -0.1 -0.0 -0.6 -0.2 -0.3 -0.1 0.3 0.0 0.1
-0.2 -0.1 0.0 -0.1 0.4 -0.3 0.6 -0.3 0.3 -0.2 0.5 0.0 0.1 0.2 -0.2 -0.3 -0.6 0.4 -0.2 -0.2 -0.0 0.6 -0.5 0.1 -0.1 0.2 -0.5 -0.1 0.3 0.5 0.5 -0.3 0.0 -0.0 -0.4 -0.4 0.2 0.1 -0.0 0.4 -0.3 0.2 0.0 -0.0 0.1 0.1 0.1 0.1 0.6 -0.1 546.0 535.1 524.1 513.9 502.8 492.7 481.2 470.3 459.4 448.3 436.9 425.5 413.8 402.3 391.7 381.0 370.4 361.2 351.9 343.1 335.8 328.2 322.2 317.4 312.5 309.4 306.1 304.5 302.1 300.8 298.7 297.4 296.0 293.7 290.4 288.1 284.3 279.6 275.3 269.1 263.5 257.5 251.0 244.3 237.0 230.3 224.8 218.6 213.9 209.2
206.2 203.3 201.3 200.1 200.0 200.5 202.0 203.7 205.9 207.9 210.9 212.4 214.4 215.6 215.4 214.9 214.7 212.3 209.8 206.2 202.2 197.2 192.4 187.0 181.9 176.0 172.0 167.4 163.0 160.2 158.2 157.1 156.3 156.8 157.0 157.9 159.6 161.9 163.6 166.3 168.5 170.4 172.3 173.3 174.2 174.4 174.1 173.0 171.9 169.8 167.2 164.8 161.8 158.3 155.4 152.0 149.0 145.8 143.2 141.9 140.6 140.1 140.1 141.4 142.7 145.5 148.1 151.2 155.6 160.1 163.0 167.4 170.0 172.7 174.7* 175.8 175.7 175.4 174.0 171.9 168.4 165.5 161.7 157.6 152.1 148.3 143.7 140.9 138.0 135.3 133.7 133.7 134.0 134.2 135.5 136.4 138.9 141.3 143.7 146.5
148.1 149.9 152.7 154.0 155.4 156.2 156.4 156.3 155.4 153.2 151.9 150.5 147.4 145.3 142.4 139.8 138.1 135.8 133.7 132.7 131.3 131.1 131.9 132.7 134.1 136.9 139.6 143.1 146.4 149.5 152.8 156.1 158.9 161.7 163.5 164.5 164.5 163.9 163.2 161.0 158.8 155.4 152.5 149.6 145.4 141.8 138.9 136.6 134.2 131.9 130.7 130.5 130.6 132.2 134.2 136.6 140.2 144.1 148.0 152.1 156.8 160.9 163.6 166.4 168.7 169.8 170.1 170.3 168.2 166.2 163.4 160.0 156.4 152.5 148.6 144.2 140.2 136.4 134.0 131.6 130.6 130.5 130.5 131.3 132.6 134.8 137.2 139.5 142.5 145.9 148.0 151.0 153.1 155.9 157.1 158.0 158.2 157.9 157.0 155.0
153.5 151.3 148.0 145.8 142.8 139.3 136.9 134.6 132.6 131.4 130.0 130.0 130.6 132.0 133.9 136.6 140.3 143.3 148.2 152.0 155.9 159.9 162.9 165.6 168.2* 169.4 170.3 169.3 167.9 165.9 163.9 160.0 156.0 151.8 147.6 143.8 140.2 137.0 134.2 131.8 130.3 129.8 129.6 130.8 132.4 133.9 136.1 137.9 141.0 143.4 145.7 148.1 149.4 151.6 152.7 154.3 154.0 153.6 153.2 151.4 150.5 147.8 145.7 143.0 141.0 137.7 136.2 133.7 132.3 130.7 130.3 130.1 130.6 131.6 133.4 135.9 138.3 141.3 144.7 148.8 151.9 155.5 158.1 160.1 162.4 163.8 163.6 163.0 161.9 160.7 157.9 155.1 152.2 148.6 145.1 141.4 138.2 135.6 133.3 131.6
130.2 130.1 130.6 131.8 134.0 136.9 140.1 143.8 147.6 152.2 156.2 159.9 163.1 166.4 169.0 169.7 170.0 169.7 168.1 166.2 163.2 159.8 156.3 152.2 147.9 143.6 140.1 136.3 134.1 131.6 130.4 130.2 130.5 130.8 132.6 134.7 136.7 139.0 142.5 145.5 148.5 151.0 153.4 155.4 157.2 157.8 158.2 157.6 157.1 155.3 153.6 150.4 148.4 145.4 142.4 140.1 137.1 134.6 132.5 131.8 130.5 130.2 130.2 132.1 134.0 136.5 140.0 143.3 148.1 151.8 156.4 159.9 163.2 166.3 168.3* 169.2 170.0 169.7 168.2 165.8 163.3 159.7 156.0 152.1 147.9 143.8 139.5 136.7 133.8 131.6 130.5 130.6 129.9 130.6 132.5 133.7 136.4 138.0 140.6 143.5
146.0 148.1 150.2 151.7 152.8 153.7 154.4 153.9 153.0 151.8 150.3 148.4 145.7 143.2 140.8 139.1 136.1 134.3 131.8 131.3 129.8 129.7 130.2 131.4 133.3 135.7 138.5 141.5 145.8 148.7 152.2 155.8 158.3 160.6 162.2 163.8 163.3 162.9 162.2 159.8 157.8 155.5 151.9 148.6 145.2 141.3 138.5 135.4 132.9 131.4 130.4 129.9 130.2 132.0 134.2 136.8 140.0 143.5 147.7 151.8 156.2 160.3 163.7 166.2 168.2 169.6 170.0 169.7 168.7 166.0 164.0 159.4 155.7 151.6 147.6 143.8 140.6 136.4 134.1 131.6 130.5 129.7 131.0 131.2 132.5 135.3 137.1 139.8 142.5 145.2 147.9 150.9 153.8 155.5 156.7 158.0 157.7 158.1 156.8 155.1
153.6 151.2 148.2 145.5 142.8 140.1 136.7 133.9 133.3 131.1 130.2 130.1 130.3 132.0 133.4 136.6 139.6 144.3 147.8 152.4 156.6 159.6 163.3 166.4 168.3* 169.5 170.3 169.8 168.1 166.1 163.6 160.1 156.2 151.8 148.4 143.8 140.1 136.6 133.8 131.8 130.2 130.1 130.6 131.2 132.5 134.1 136.0 138.8 140.5 143.4 146.0 148.1 149.7 151.4 153.4 153.5 154.0 153.9 153.0 151.2 149.5 148.0 145.5 143.2 140.8 138.3 135.6 133.5 132.6 130.9 129.9 129.4 130.5 131.1 132.9 135.7 138.5 141.8 144.7 147.7 151.7 155.1 157.8 160.7 162.3 162.9 163.8 163.2 162.0 160.7 157.5 155.5 152.3 147.9 145.0 141.6 138.1 135.4 133.0 131.5
130.2 129.4 130.8 132.0 133.6 136.9 140.6 143.4 147.8 151.9 156.3 159.9 163.0 166.6 168.2 169.8 170.7 169.3 168.1 166.5 163.4 160.2 156.2 152.9 148.1 143.9 140.0 136.7 133.3 131.6 130.7 129.6 130.3 131.2 132.5 135.4 137.2 139.8 142.3 145.5 148.2 151.0 153.4 156.1 157.2 158.2 158.4 158.5 156.6 154.9 153.4 151.1 148.3 145.3 142.7 140.2 137.1 134.6 133.0 131.1 130.2 130.1 129.8 132.3 133.8 136.8 140.1 143.9 147.5 152.6 156.4 160.1 164.3 165.8 168.5* 169.5 169.6 170.1 167.8 166.2 163.4 160.1 155.9 152.5 148.0 143.4 139.6 136.7 133.5 131.9 130.5 129.8 129.7 130.6 132.4 133.8 136.6 138.2 140.9 143.5
145.7 148.1 150.3 151.7 153.1 153.6 154.6 153.8 153.2 150.8 149.9 147.7 145.7 143.1 140.4 138.2 136.2 134.3 132.1 131.4 130.1 130.2 130.1 131.8 133.9 135.5 138.8 141.2 144.9 149.4 152.0 155.4 157.6 160.4 161.9 163.6 163.4 164.0 161.8 160.5 157.4 155.1 152.4 148.5 144.7 141.8 138.7 135.7 133.5 131.0 130.9 130.2 129.8 132.3 133.7 136.8 139.4 143.6 147.4 152.3 156.1 159.7 163.3 166.5 168.0 169.7 169.6 169.1 168.1 166.1 163.4 160.3 156.1 152.0 148.1 143.9 140.0 136.7 133.2 131.6 130.0 129.9 130.6 130.7 133.0 134.5 136.9 139.5 142.7 145.3 147.7 151.1 153.3 155.5 157.0 157.3 158.1 157.7 156.8 155.4
153.5 150.8 148.3 145.8 142.2 139.7 136.7 134.3 132.5 131.3 130.8 129.9 130.7 131.9 133.8 135.7 140.0 143.8 147.6 152.1 156.6 159.7 163.2 166.5 167.7* 169.3 170.1 169.8 168.6 166.4 164.1 160.1 155.8 152.0 148.1 143.9 139.4 136.7 133.6 131.7 130.9 130.0 130.1 131.0 132.1 134.6 136.2 138.6 140.5 143.1 145.8 147.3 150.3 151.3 153.0 153.8 153.8 153.8 153.2 152.3 150.1 148.5 145.8 143.2 141.0 138.1 136.0 134.2 132.6 131.1 129.8 130.4 130.4 131.4 133.0 135.7 138.5 141.8 145.0 149.0 151.9 155.3 158.1 160.7 161.9 163.1 163.5 163.0 162.0 160.0 158.3 155.6 151.7 148.8 144.7 141.4 138.3 135.6 133.3 130.9
130.0 130.0 130.4 132.4 133.7 136.4 140.4 143.0 147.3 152.9 156.0 160.0 163.3 165.9 168.2 169.2 170.3 169.8 168.5 165.9 162.8 159.9 155.9 152.2 147.4 143.5 140.0 136.7 133.8 131.3 130.2 130.6 130.6 131.0 133.2 134.6 137.0 139.4 143.0 145.5 148.3 150.7 153.0 155.4 156.8 158.2 157.7 157.6 157.1 155.6 153.2 151.4 148.5 145.7 142.6 140.0 136.9 134.6 133.0 131.3 130.4 130.3 130.5 131.8 133.2 136.5 140.2 143.6 147.8 152.2 156.1 160.3 163.5 166.1 168.6* 169.5 169.8 169.7 168.5 166.1 163.1 159.8 156.2 152.3 148.4 143.8 139.9 136.0 134.2 132.0 130.4 129.8 129.5 131.3 132.1 134.4 136.2 138.7 140.7 143.6
145.3 148.4 150.0 151.4 152.8 153.4 154.1 153.5 152.6 151.6 150.0 148.1 145.9 143.6 140.9 138.8 135.3 133.9 132.6 130.6 130.2 130.1 129.9 131.3 133.4 135.5 138.9 142.3 145.0 148.2 152.0 155.0 157.6 160.3 162.0 163.1 163.9 163.6 162.3 160.3 158.2 155.2 152.1 148.3 144.1 141.9 138.2 135.4 133.2 131.4 130.3 130.5 130.5 131.8 133.6 136.6 140.1 143.8 148.0 151.8 156.3 159.7 163.3 165.9 168.3 169.9 170.1 169.3 168.3 166.5 163.6 160.1 155.8 151.9 147.7 143.7 140.1 136.6 133.7 131.9 130.2 129.9 130.3 130.8 132.4 134.2 136.7 139.6 142.5 145.6 148.4 150.7 153.9 155.7 156.4 157.5 157.9 157.8 157.0 155.3
152.6 151.9 148.6 145.7 142.3 139.7 137.3 134.5 133.0 131.2 130.8 130.0 130.9 131.3 134.2 136.8 139.9 144.1 147.8 152.3 156.5 160.3 164.0 166.6 169.0* 169.8 170.0 169.7 168.3 165.8 163.4 159.6 156.1 152.0 147.7 143.5 140.0 136.6 134.2 131.9 130.7 129.9 130.2 130.7 132.0 134.2 135.9 138.2 140.6 143.7 145.7 148.3 150.0 152.0 152.7 153.3 154.3 153.6 153.0 152.0 150.2 148.1 145.4 143.0 140.8 138.5 136.2 134.1 132.1 131.0 130.6 129.7 130.2 131.7 133.7 135.7 138.4 141.3 145.0 148.3 152.0 155.4 158.2 160.8 161.8 162.9 164.0 163.5 161.9 160.4 157.7 155.2 152.1 148.8 144.8 141.2 138.6 135.5 133.6 131.1
130.2 129.2 130.8 132.1 133.9 136.5 139.4 143.4 147.8 152.7 156.4 159.8 163.5 166.3 168.4 169.3 169.9 169.9 168.5 166.1 164.1 160.1 156.1 152.4 148.2 143.8 140.5 136.9 133.8 131.9 130.6 129.9 130.5 131.1 132.6 134.8 136.6 139.6 142.2 145.7 148.2 151.5 153.8 155.1 156.8 157.6 158.0 157.9 157.2 156.0 153.9 150.6 148.2 145.4 142.4 139.7 137.2 134.5 132.5 131.9 130.5 130.6 130.3 132.1 134.3 137.0 139.8 144.0 147.7 151.8 156.2 160.2 163.3 166.1 168.5* 169.4 170.1 169.8 168.5 166.4 163.1 159.9 156.1 152.3 147.4 143.9 139.5 136.8 133.7 131.7 130.7 130.5 130.0 131.1 131.7 133.9 135.8 138.5 140.7 143.3
145.4 147.9 149.7 151.7 152.5 153.8 154.3 154.5 153.4 152.1 150.3 148.5 145.7 143.4 140.2 138.1 136.3 133.5 132.4 131.0 130.2 130.1 130.4 131.1 133.2 135.0 138.9 141.6 145.3 148.3 152.5 155.5 158.1 160.5 162.3 163.0 163.6 163.2 162.3 160.9 158.4 155.3 152.2 148.5 144.9 141.1 138.0 135.2 133.2 131.4 130.5 130.3 130.6 131.7 133.7 136.5 140.2 143.6 147.5 152.0 156.5 160.4 163.6 165.6 168.2 169.8 170.3 170.1 168.0 166.3 162.9 159.9 156.1 152.3 148.0 143.3 140.0 136.7 134.3 131.5 130.2 129.8 130.6 131.1 132.7 134.8 136.8 140.0 142.1 146.0 148.1 150.7 153.2 155.0 156.5 157.5 157.7 157.6 156.9 155.2
153.4 150.8 148.4 145.4 142.2 139.7 137.0 134.4 132.7 131.4 129.9 129.9 130.6 131.7 134.1 137.3 139.6 143.9 147.8 152.5 156.4 159.6 163.7 166.2 168.2* 169.6 170.1 169.3 168.2 166.6 163.1 159.8 156.4 151.8 147.8 143.9 139.7 136.5 133.5 131.7 130.5 130.0 130.3 131.1 132.5 133.7 136.0 138.8 140.7 143.2 145.7 -0.2 0.2 -0.0 -0.1 0.2 0.4 -0.4 -0.1 -0.1 -0.4 0.2 0.6 0.2 0.4 -0.6 -0.1 -0.4 0.2 -0.0 -0.1 0.1 0.2 0.5 0.4 0.3 -0.5 0.4 0.0 -0.5 0.0 -0.1 -0.0 0.3 -0.4 0.2 0.4 -0.3 0.4 -0.2 -0.2 0.3 -0.0 -0.6 -0.2 0.2 -0.2 -0.1 0.0 -0.0
-0.2 -0.3 0.1 0.4 -0.8 0.1 0.3 -0.3 0.4 -0.4 0.3 0.5 0.5 -0.8 0.0 -0.3 0.1 0.4 0.1 0.5 -0.5 -0.3 -0.2 0.2 0.4 -0.2 -0.3 0.3 -0.4 0.2 -0.2 -0.0 0.6 -0.1 0.0 -0.2 0.2 0.5 0.2 -0.4 0.1 0.5 -0.3 -0.0 -0.3 -0.2 -0.3 -0.4 0.1 -0.0 -0.7 -0.3 -0.2 -0.3 0.0 -0.1 0.1 -0.4 -0.2 -0.1 -0.1 -0.1 -0.2 -0.0 0.5 -0.2 -0.5 0.1 -0.3 0.2 0.3 0.5 0.0 -0.5 0.5 0.3 0.4 0.0 -0.1 0.0 -0.6 0.3 -0.2 -0.2 0.1 -0.3 0.2 -0.2 0.7 0.4 0.2 0.1 0.0 -0.1 -0.6 -0.2 -0.2 -0.1 0.0 -0.6
-0.4 -0.2 -0.1 0.3 0.8 -0.0 0.2 0.0 0.1 0.5 0.1 0.2 0.0 -0.2 0.3 -0.0 0.4 -0.3 0.1 0.5 -0.2 0.1 0.4 0.1 -0.2 -0.1 0.1 -0.2 -0.1 0.0 -0.4 0.5 -0.2 -0.0 0.0 0.4 -0.1 0.6 0.6 0.2 -0.4 -0.4 -0.1 0.1 0.2 0.4 0.1 0.0 0.1 -0.6 0.4 -0.4 -0.6 -0.2 -0.1 -0.4 -0.1 0.0 0.2 0.1 -0.1 0.0 0.4 -0.1 -0.0 -0.6 0.1 0.6 0.2 -0.1 0.4 0.4 0.4 -0.3 -0.3 0.2 0.2 0.1 -0.4 0.2 0.6 0.4 0.8 0.1 0.0 0.6 0.3 -0.7 -0.5 0.1 -0.1 0.5 0.5 0.4 -0.1 -0.1 0.2 -0.1 0.2 0.1
