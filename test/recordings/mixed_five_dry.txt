0.4 0.4 0.0 -0.2 -0.3 0.0 -0.3 -0.4 0.1 0.0 0.2 -0.3 0.0 -0.0 -0.5 0.2 0.1 0.7 0.1 -0.0 0.4 0.1 0.3 -0.1 0.1 0.3 0.2 0.0 -0.3 0.1 0.0 0.2 0.1 0.3 -0.0 0.1 0.2 -0.3 -0.1 -0.2 0.6 -0.0 0.2 0.2 -0.1 -0.5 0.3 -0.1 0.2 -0.4 -0.1 0.4 0.4 -0.4 -0.4 -0.0 0.2 0.0 0.1 -0.3 0.2 0.3 -0.1 -0.4 -0.2 0.2 -0.5 -0.0 -0.3 -0.0 -0.1 0.0 0.5 0.1 0.4 -0.0 -0.1 0.1 -0.9 -0.0 0.0 -0.4 0.1 -0.2 -0.7 -0.1 -0.3 -0.2 -0.0 0.4 0.0 -0.0 0.1 -0.5 0.4 -0.3 0.1 -0.3 -0.3 -0.1
0.6 0.2 -0.2 -0.1 -0.3 -0.0 -0.2 0.2 -0.4 -0.1 -0.3 -0.2 0.2 0.0 0.2 0.4 0.3 -0.4 0.2 -0.5 -0.0 0.6 -0.1 -0.1 0.1 0.0 0.0 -0.2 0.3 0.3 -0.1 0.1 0.2 0.3 0.1 0.2 -0.1 -0.3 -0.1 0.3 0.3 0.0 -0.2 0.1 0.5 0.4 -0.2 -0.0 -0.4 -0.3 0.1 0.0 0.3 0.4 0.3 0.4 -0.2 -0.3 0.2 0.8 0.1 -0.3 0.1 0.4 -0.3 0.2 -0.2 0.4 0.2 0.1 0.6 -0.1 -0.2 0.6 -0.3 0.7 -0.0 -0.3 -0.0 0.0 0.1 -0.1 0.3 -0.7 -0.2 -0.1 0.5 -0.6 -0.1 -0.3 -0.2 0.2 0.1 0.4 -0.2 0.1 0.4 0.3 -0.1 0.3
-0.3 0.5 0.0 -0.0 0.1 0.3 0.5 -0.0 -0.1 0.2 -0.3 -0.5 0.3 -0.1 0.3 -0.3 -0.9 0.1 0.0 0.5 0.2 0.1 0.2 -0.1 0.0 -0.4 0.2 -0.2 -0.1 0.2 0.3 -0.3 0.6 -0.2 0.3 0.3 0.1 0.1 0.5 0.3 0.1 -0.5 -0.2 0.3 0.1 -0.3 -0.2 -0.1 0.2 0.1 540.8 528.6 517.9 506.3 495.3 484.9 473.5 462.5 451.6 440.7 430.4 419.6 408.8 398.2 388.3 378.1 368.8 359.7 351.1 343.5 336.1 329.0 321.9 317.7 312.9 308.8 305.8 303.6 301.4 299.4 297.4 295.4 293.6 291.0 288.0 284.8 281.2 277.1 272.9 266.5 261.3 255.1 248.9 242.8 236.4 229.8 223.9 218.2 213.7 209.8
205.8 203.3 201.3 200.2 200.3 200.5 201.6 203.3 206.1 208.0 210.2 212.6 213.8 215.7 215.8 215.2 214.1 212.8 209.4 206.1 202.2 197.6 192.5 187.3 181.7 176.6 172.1 167.5 163.4 161.0 157.6 156.9 156.6 157.0 157.9 159.5 162.1 164.7 167.9 170.1 174.1 176.6 179.6 181.5 182.9 183.1 183.2 182.1 180.5 178.0 174.7 172.0 167.7 162.6 159.2 154.4 150.8 147.2 144.3 142.2 140.5 139.5 140.0 141.1 143.3 145.1 148.0 151.8 155.9 159.4 163.3 167.3 170.2 172.9 174.5* 175.5 175.9 175.3 173.8 171.7 168.8 165.2 161.2 156.6 152.2 148.5 144.3 140.8 137.5 135.6 134.0 133.4 133.5 133.6 134.8 136.2 136.9 138.5 139.7 141.8
143.7 144.2 145.8 147.3 147.8 148.1 147.6 147.9 147.6 146.9 145.5 143.7 142.1 140.0 138.5 137.5 135.5 133.8 133.4 131.6 131.9 131.2 131.7 132.8 134.2 136.6 138.8 141.6 144.7 147.6 150.9 154.4 156.9 159.2 161.2 161.5 161.8 160.9 160.2 159.3 156.6 153.7 150.9 147.1 144.2 140.8 137.6 135.9 133.8 131.8 130.9 130.2 131.0 132.4 134.7 137.5 140.6 144.2 148.1 152.3 156.7 160.5 163.7 167.0 168.8 169.9 170.2 169.9 168.3 166.2 163.7 160.1 156.3 152.7 148.1 144.4 140.2 137.3 134.2 131.4 131.0 130.1 130.0 131.8 133.7 135.9 139.2 143.0 147.0 150.8 154.6 158.1 160.1 163.2 165.4 165.7 167.1 166.8 165.1 163.3
160.5 157.7 154.2 150.4 146.3 142.9 139.2 136.4 133.7 131.2 130.0 130.1 130.4 131.9 134.1 136.7 139.6 143.5 148.1 151.8 156.6 160.0 163.6 166.0 168.3* 168.7 170.0 169.8 168.0 166.0 163.4 160.1 156.0 152.3 147.4 144.2 139.6 136.4 134.2 131.5 130.0 130.0 129.9 130.4 131.3 132.4 133.7 135.2 137.7 138.7 140.8 141.6 143.5 144.1 145.2 146.0 145.9 145.3 145.2 144.4 143.5 141.7 140.4 138.9 136.7 135.5 133.8 132.8 131.5 130.7 129.5 130.0 130.2 131.1 132.8 134.7 137.8 140.8 144.0 146.9 150.7 153.4 155.4 157.8 159.0 160.4 161.0 160.8 159.3 157.3 155.7 153.5 150.2 147.4 144.0 141.1 137.9 134.9 133.1 132.1
130.2 129.4 131.1 131.9 133.6 136.4 139.5 144.0 148.0 151.9 156.1 159.9 163.7 166.1 168.7 169.3 169.8 169.4 168.1 166.2 163.7 160.4 155.9 152.5 147.9 144.3 140.0 136.4 134.1 131.9 130.3 130.0 130.4 131.7 133.0 135.7 139.2 142.8 146.3 149.8 154.5 157.5 160.4 163.8 165.5 166.7 167.1 166.6 164.9 163.3 160.8 157.8 154.2 150.0 146.3 142.6 139.1 135.8 133.0 131.2 130.5 130.0 130.6 131.2 133.7 136.9 139.4 143.5 147.4 152.5 156.2 159.8 163.4 166.2 168.5* 169.9 170.3 169.7 168.5 166.4 163.7 159.4 156.3 152.1 148.0 143.7 140.0 136.8 133.9 131.8 130.1 129.6 130.0 130.2 131.4 132.4 133.5 134.9 137.0 138.7
141.1 142.3 143.1 144.3 145.0 145.6 145.9 145.8 145.1 144.7 143.5 142.6 140.1 139.0 137.1 135.0 133.9 132.2 131.5 131.5 130.6 130.5 130.7 130.9 133.1 135.1 137.8 140.3 143.2 147.6 150.5 153.2 155.6 157.9 159.1 160.8 160.8 160.4 159.3 157.8 155.7 153.0 150.4 147.1 143.8 140.4 138.1 135.5 133.1 130.8 130.2 130.3 130.4 132.1 133.7 136.9 140.2 143.1 147.8 152.0 156.0 159.7 163.9 166.1 168.5 169.2 169.4 169.4 168.4 166.0 163.5 160.2 156.0 152.1 147.7 144.1 140.5 136.8 133.7 131.5 130.4 130.3 130.2 132.0 133.1 136.1 139.6 143.2 146.4 150.6 154.8 158.0 160.1 163.4 165.9 166.0 167.1 165.8 165.7 163.0
161.0 157.9 153.3 149.9 146.6 142.3 139.2 135.8 133.9 131.4 130.1 130.2 130.8 131.7 133.9 136.8 139.9 143.5 148.1 152.0 155.8 160.3 163.5 166.2 168.0* 169.5 170.2 169.7 168.0 165.9 163.5 160.1 156.4 151.7 148.2 144.3 140.3 136.7 134.1 131.3 130.3 130.6 129.7 130.3 131.8 132.4 133.8 135.2 137.7 138.7 140.4 141.5 143.6 144.5 145.5 146.3 146.0 145.5 145.0 144.5 143.7 141.6 140.4 138.8 137.4 135.3 134.1 132.9 131.5 130.7 130.4 130.2 130.7 131.0 133.3 135.0 137.4 140.5 143.4 146.9 150.5 152.4 155.3 158.1 159.4 160.7 160.4 160.4 158.7 157.6 155.9 153.5 150.6 147.0 143.5 140.5 137.1 135.5 133.3 131.1
130.9 129.6 130.6 131.5 133.3 136.7 139.7 144.2 147.6 152.1 156.0 160.0 163.2 166.4 168.5 169.6 170.0 170.2 168.1 166.0 163.6 160.0 155.7 152.0 147.8 143.5 140.1 136.3 133.7 131.4 130.9 129.9 130.5 131.7 133.7 136.0 139.4 142.8 145.7 150.4 153.7 157.9 160.8 163.2 164.5 165.8 166.4 166.3 164.8 163.9 160.8 157.6 153.8 150.2 146.4 142.6 139.2 136.3 133.0 131.7 130.7 129.6 130.4 131.6 133.5 136.9 139.9 144.2 148.0 152.0 156.3 159.9 162.9 166.6 168.4* 169.9 169.5 169.9 168.5 166.2 162.7 160.0 156.0 152.0 147.9 143.5 140.0 136.6 134.3 131.7 131.1 129.6 130.1 131.1 131.1 132.8 134.1 135.3 137.1 139.3
140.3 142.1 143.5 144.8 144.7 145.4 145.6 145.7 145.5 144.7 143.3 142.5 140.4 139.0 136.9 135.8 133.8 133.0 131.8 131.3 130.0 129.7 130.6 131.4 132.8 134.7 137.9 140.1 143.7 147.3 150.1 153.2 155.9 158.0 159.8 160.7 160.7 160.1 159.4 157.7 155.8 153.5 150.4 146.8 143.9 140.6 137.6 135.5 133.1 131.4 130.0 129.2 130.2 132.1 133.8 136.6 139.9 144.0 147.9 152.6 156.1 159.9 163.8 166.4 168.5 169.7 170.0 169.7 168.4 166.2 162.8 160.4 156.0 151.9 147.8 143.6 139.7 136.6 134.1 131.6 130.6 129.6 130.6 131.2 133.7 135.9 139.0 142.3 146.1 150.3 153.8 157.5 161.1 163.0 165.1 166.4 166.6 166.4 165.3 163.6
160.5 157.5 154.0 150.7 146.2 142.8 139.4 136.3 133.3 131.3 129.8 129.8 130.4 131.3 134.1 136.7 139.9 143.7 148.1 152.0 156.3 159.9 163.7 165.7 167.9* 170.1 170.3 170.1 168.0 166.4 163.7 160.3 156.1 152.5 148.0 143.4 140.7 136.7 134.2 131.5 130.2 130.3 130.4 130.5 131.6 132.2 133.4 135.9 136.8 139.1 140.8 142.1 143.8 144.6 145.4 145.8 146.1 145.9 145.0 144.5 143.2 142.9 140.8 138.6 137.3 135.0 134.0 133.2 131.6 131.1 130.1 130.1 130.4 130.7 132.7 135.7 137.5 141.0 144.3 147.0 150.5 153.2 155.5 158.0 159.6 160.2 160.7 160.1 159.4 157.8 155.4 152.5 150.4 147.4 143.5 140.7 137.5 134.3 133.6 131.4
129.9 130.4 130.7 132.2 134.0 136.8 140.4 143.7 148.0 151.8 155.8 160.1 163.5 165.7 168.4 169.9 169.6 169.5 168.8 165.9 163.6 160.2 156.2 152.1 148.1 143.9 140.0 136.2 133.9 131.5 130.9 130.7 130.7 130.9 133.8 136.1 138.9 142.3 146.8 150.1 154.1 157.6 161.0 162.5 165.6 166.2 166.7 166.6 165.3 162.6 160.9 157.6 153.8 150.1 146.0 142.9 139.6 135.9 133.4 131.2 130.2 129.7 130.4 132.3 134.1 136.9 139.7 144.1 147.7 151.8 156.4 160.0 164.1 166.2 168.2* 169.8 169.7 169.8 168.7 166.1 163.2 160.3 155.8 152.2 147.8 143.9 139.8 136.8 134.0 132.3 130.3 130.1 129.6 130.5 131.6 132.2 134.0 135.3 137.3 139.0
140.3 142.2 143.2 144.5 145.5 146.0 146.2 146.3 145.1 144.4 142.8 142.3 140.1 138.7 137.0 135.7 133.9 132.6 131.6 130.6 130.2 129.7 130.2 131.0 133.2 135.4 137.9 140.7 143.6 147.2 149.7 152.3 155.3 158.3 159.5 160.9 160.6 160.8 159.9 158.2 155.8 153.4 150.0 147.5 143.4 140.4 137.7 134.9 133.5 131.5 130.1 130.5 130.8 131.6 134.3 137.0 139.8 143.7 148.0 152.4 156.7 160.5 163.2 165.6 167.8 170.0 170.3 169.9 168.3 166.2 163.5 160.1 156.2 151.8 147.5 143.9 140.0 137.0 133.5 131.1 129.8 130.0 130.9 131.5 133.3 136.2 139.7 143.0 146.7 150.6 154.0 157.6 160.8 163.8 164.5 166.2 166.9 166.3 165.2 163.2
160.4 157.8 154.5 150.2 146.6 143.0 139.0 136.1 133.1 132.1 130.9 129.9 131.0 132.0 133.3 136.8 140.1 144.0 148.1 152.0 156.5 160.1 164.0 166.1 167.5* 170.1 170.2 169.0 168.1 165.9 163.7 159.8 156.5 151.9 148.2 143.6 139.6 136.8 133.7 131.9 129.9 129.7 130.1 131.3 131.6 132.1 133.1 136.1 137.3 138.5 140.8 142.3 144.0 144.5 145.2 146.1 145.6 145.7 145.0 144.3 143.0 141.6 140.1 139.0 137.2 135.5 134.1 132.9 131.7 131.3 130.3 130.1 130.2 131.7 133.4 134.2 137.9 140.3 143.9 147.0 149.8 152.7 155.6 158.6 159.1 160.3 160.7 160.4 159.8 158.5 155.7 153.2 150.1 147.5 143.8 140.8 137.6 135.4 132.9 131.1
130.9 129.4 130.5 131.6 133.5 137.2 140.1 143.7 147.6 152.2 156.2 159.9 163.2 166.6 168.3 169.5 169.6 169.3 168.5 166.0 163.6 160.0 156.3 152.2 147.8 143.7 140.0 136.8 134.5 132.0 130.0 130.7 130.4 131.4 133.6 136.1 139.3 142.7 146.5 150.7 154.6 157.6 161.2 163.6 165.6 166.5 166.9 166.6 164.9 163.3 160.4 157.9 154.1 150.5 146.4 142.5 139.5 136.0 133.4 131.6 130.5 130.0 130.1 131.4 134.1 136.5 139.9 143.6 148.2 152.2 156.0 159.5 163.9 166.0 167.9* 169.4 169.7 169.6 168.1 165.8 163.6 159.7 155.6 152.2 147.7 143.5 139.5 136.4 133.6 131.6 130.3 130.4 130.5 130.8 131.7 132.5 133.6 135.7 137.6 138.6
140.3 141.8 143.0 144.6 145.0 146.2 146.5 145.9 145.3 144.2 143.6 142.0 140.0 138.6 137.3 135.4 134.1 132.7 132.0 130.7 130.5 130.3 130.7 131.2 133.0 135.9 137.6 140.5 143.8 146.7 149.9 153.0 155.6 158.2 159.1 160.4 160.9 160.4 159.7 158.5 155.4 152.8 150.0 146.8 143.6 140.8 138.2 135.8 132.9 130.7 130.8 130.0 130.3 132.1 133.8 136.6 139.7 144.1 148.2 151.8 156.0 160.4 163.2 166.1 168.0 169.5 170.3 169.6 168.6 166.4 162.8 160.0 156.2 151.6 148.1 143.8 139.8 136.8 134.1 131.9 130.3 130.0 131.1 131.2 133.5 136.1 139.7 142.9 146.5 150.2 154.5 157.6 160.7 163.3 165.4 166.4 166.9 166.6 165.0 163.2
160.7 157.8 154.3 150.2 146.2 142.6 139.0 136.4 133.7 131.6 130.1 129.6 130.5 131.9 133.9 136.5 140.2 143.2 148.3 152.5 156.2 160.1 163.3 166.4 168.0* 169.4 170.1 169.1 168.4 166.3 163.4 159.9 156.7 151.9 148.0 144.1 140.0 136.9 133.8 131.8 130.4 130.2 130.0 131.0 131.8 132.3 133.6 135.1 136.9 139.0 140.5 0.6 0.5 -0.5 -0.1 -0.1 0.5 0.2 0.3 -0.2 0.6 -0.3 0.0 -0.3 -0.3 0.1 -0.3 0.2 0.2 0.0 0.2 0.3 0.3 -0.3 0.2 0.3 -0.1 -0.1 0.4 0.2 0.0 0.4 0.3 0.5 -0.1 0.3 -0.6 -0.2 0.5 -0.3 -0.0 -0.1 0.1 0.3 0.5 -0.0 0.1 0.3 0.3 -0.1
0.4 -0.4 0.1 -0.4 -0.1 -0.2 0.5 0.5 0.2 0.0 -0.6 -0.5 0.1 0.2 0.2 -0.2 -0.2 0.2 0.7 0.2 -0.0 -0.0 0.1 0.1 -0.4 0.5 0.1 0.2 -0.1 0.3 0.3 -0.2 0.3 -0.2 -0.6 0.3 -0.3 -0.2 -0.3 -0.0 -0.1 0.0 0.1 0.5 0.1 0.2 0.1 0.2 0.3 0.1 -0.3 -0.3 0.1 -0.1 -0.1 -0.2 -0.2 0.3 0.2 -0.4 0.1 -0.0 -0.1 0.3 0.1 0.0 -0.3 0.3 0.1 0.1 -0.2 0.4 -0.9 -0.4 -0.5 -0.4 -0.3 -0.2 -0.1 0.1 0.4 0.2 0.0 -0.0 0.1 0.2 -0.2 0.5 -0.0 0.3 -0.7 0.1 -0.1 0.4 0.3 0.1 0.2 -0.1 -0.3 0.3
-0.4 -0.2 -0.3 -0.3 -0.1 0.3 -0.3 0.2 -0.6 -0.2 -0.3 0.2 0.4 -0.7 0.0 0.5 0.0 0.5 0.3 0.1 -0.4 -0.2 0.5 -0.3 -0.3 -0.1 0.4 0.0 -0.5 -0.2 0.2 0.3 0.5 0.2 0.1 -0.3 -0.2 -0.4 -0.0 0.1 0.0 -0.3 0.2 0.3 0.4 -0.6 -0.7 -0.3 0.2 0.3 0.2 0.0 0.1 -0.1 -0.2 -0.3 1.0 -0.1 0.2 0.2 0.3 -0.0 0.3 0.6 -0.2 -0.2 -0.3 -0.1 -0.4 0.1 0.2 0.4 0.4 -0.1 0.1 -0.2 0.0 0.0 0.2 -0.0 -0.3 0.3 -0.0 -0.4 -0.5 0.2 -0.5 0.2 0.5 0.2 0.2 0.2 -0.2 0.1 -0.6 0.2 0.2 0.0 0.3 -0.1
