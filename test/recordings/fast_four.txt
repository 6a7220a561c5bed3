0.2 -0.3 -0.1 0.1 -0.2 -0 0 -0.2 -0.3 0 0.2 -0.1 -0.1 0.3 -0.1 -0.1 0.5 -0.3 0.2 -0.4 -0.1 0.3 0.2 -0.2 -0.1 0 -0.3 0.1 0.4 -0.3 -0.4 0.1 -0 0.4 -0 -0 -0 -0.2 0.1 -0.3 0.2 0 0.1 -0.1 -0.2 0.4 0.1 0.2 0 0.5 0.1 -0.2 0.2 0.1 -0.5 -0 0.2 0.2 -0.1 -0.2 0.1 -0.2 0.3 -0.1 -0.2 -0.1 -0.2 -0.1 -0.1 -0.1 0 0.1 -0.2 -0.2 -0.1 0 0 -0.4 0.3 -0.2 0.4 -0.3 -0.2 -0.1 -0 -0.2 0.1 -0.4 0.2 -0.2 0.3 -0.1 -0.3 0.1 0.4 -0 0 -0.1 -0.2 -0.2
-0.3 -0.3 0 0.3 0.1 0.1 0 -0.2 0 -0.1 0.2 0.2 0.3 0.1 0.2 -0.1 -0 -0 -0.2 -0.2 -0.2 -0.1 -0.4 0.4 0 0 0.1 -0 0.1 0.1 0.1 -0.4 0.2 0 0.1 0.1 0.1 0.3 -0.1 0.1 -0.1 -0 0.5 0.4 0.1 0.2 -0 -0.4 0.1 -0.1 -0.2 -0.5 0.3 0.1 0.1 -0.2 -0 0.3 -0.1 0 -0.2 0 -0.2 -0.1 -0.1 0.2 0.1 -0.1 -0 -0 -0 -0.2 0.2 0 0 0.5 -0.1 0.1 -0.3 0.4 -0.2 -0.2 -0 -0.2 -0.2 0.1 0.1 0 -0.1 0.1 -0.1 -0.1 0.2 -0.2 -0.2 0.1 -0.1 -0.2 -0 -0.1
-0.1 0.1 0.1 0.2 -0.3 0 0 -0.4 -0.2 0 -0.4 0.1 0.3 -0.3 0.3 0.7 -0.1 -0.1 -0.1 -0.6 -0.2 0.2 -0.1 0.1 -0 -0 0.1 -0.2 0.1 0.1 -0.2 -0.3 -0.1 0.5 0.3 0.2 -0.1 0 -0 0.2 0.1 -0.4 0.2 0.2 -0.1 -0.1 0.1 -0.1 0.1 0 -0.1 -0.2 0.4 -0.2 0 -0 -0 -0.3 -0.2 -0.3 0.2 -0.2 -0.2 0.2 0.1 0.3 0.1 0 -0.2 0.3 -0 -0.2 -0 -0 0.3 0.5 -0 0.2 -0.2 -0 -0.1 0 0.1 0 -0.1 -0 -0.1 0.1 -0.1 0 0.2 -0.1 0.3 -0.5 -0.1 0.2 -0.1 -0.2 -0.1 0.3
0.4 -0.3 -0.1 -0.1 0.3 -0 0.1 0 -0 -0.1 0.2 0 -0.2 -0 -0.3 0 -0.1 -0.2 -0.4 0.4 -0 0.3 -0.2 0.1 0.4 0.2 -0.1 -0.4 -0.3 0.1 0.1 0.1 0 0.1 0.1 -0 0.1 0.1 -0.2 0.2 0.3 0.5 0.1 -0 -0.3 0.2 0.2 -0.2 0.2 -0.1 -0.2 0 -0.1 -0.1 -0.1 -0.1 -0.3 0.4 0.3 -0.2 0.1 0 -0 0.3 0.1 -0.2 -0.1 -0.4 0.1 0 0 -0 0 0.1 0.4 0 -0.1 0.1 0.2 0.2 0.2 -0 0.2 -0.1 -0.3 -0.1 0.1 -0.3 0.3 -0 0.1 -0.1 -0.3 -0.1 0.1 -0.2 0.1 -0.2 -0.3 -0.2
0.1 -0.3 0.1 0 -0.2 -0 0.4 0.2 0.2 -0.1 -0.3 0.2 0.3 0.1 0.1 0.1 0 -0.1 0.2 0 -0.4 0 -0.1 -0.3 0.3 0.5 -0.2 0.1 -0 0 -0.1 0 0.3 0.1 -0.1 -0.1 -0.2 -0.1 -0.3 0.2 -0.4 0 -0.2 -0.1 -0.1 -0.1 0.2 0.2 -0.3 -0.2 0.3 0.3 0.1 -0.4 0.2 -0.2 0.1 -0.2 0 -0.1 0 -0.2 0 -0.2 0 -0.1 0.4 0.1 -0.4 0 0.3 -0.1 -0.1 -0.1 0.3 0.2 0.3 -0.2 -0.1 -0.2 -0 0.1 -0.2 0.1 0.4 -0.2 -0.1 0 0 -0.3 0.2 0 -0 -0 0.4 -0.2 -0 -0.1 0.2 0.1
0.2 0 0.5 0 0 -0.1 0.1 -0.1 0.1 0.3 0.1 -0 0.2 0 0.3 0 0.1 -0.1 0.1 0.1 0.1 -0 0.2 -0 -0.2 0 0.5 -0.2 -0.1 -0.1 0.1 -0 -0.1 -0.1 0.4 -0.3 0.1 -0.2 0 0.3 -0.1 0.2 0.1 0 0.1 0 0.2 0.1 -0.3 -0.1 0.1 0.2 -0.1 -0.1 -0.2 0.1 0.1 -0 -0.2 0.1 -0 -0.2 0 0.2 -0.5 0.1 0 -0.2 -0.3 -0.1 0.1 -0.2 -0.3 0.2 -0.1 0.1 -0.5 0.1 0.1 0.2 -0.1 -0.2 0 0 -0.1 -0.3 0.2 0 0 -0.3 -0.1 -0 -0.1 -0.2 -0.1 -0.3 0 0.3 -0.1 0.6
0.3 0.3 0.1 0 -0.3 -0 -0.1 0.1 -0 0.2 0 -0.4 -0 -0 0 -0.2 -0.1 0.2 0 0.4 0.1 0.2 -0.1 0.2 -0.3 -0.1 -0.2 -0 -0.1 -0.2 0.1 -0.3 -0.1 0.2 -0.1 -0.1 -0.1 -0.2 -0.1 -0.1 -0.1 -0.2 -0.2 0 -0.3 0 -0.1 0.3 0.2 0.1 -0 -0.1 -0 -0 -0.4 0.1 0.2 0 0.4 0.2 -0.1 -0.3 -0 -0 0.3 0.1 0.4 -0 -0.1 -0.3 0 0.3 -0 0.1 -0.2 0 0.1 0.2 0.2 -0.1 -0.3 0.1 -0.1 -0 0.2 -0.1 0 -0.2 0.1 -0.2 0 0.1 0.2 -0.1 0.2 0.1 0 0.1 0 0.1
-0.1 -0.1 -0.2 -0.2 -0.1 -0.2 -0.1 0.4 -0.1 0.2 -0.2 -0.2 0.5 -0.1 0.4 -0.2 -0.2 -0.1 -0 -0.1 -0 0.1 0 0 -0.1 -0.1 0.1 -0.3 0.2 -0 0.2 -0.1 -0 0.1 0.3 -0.2 -0.1 0.2 -0 0 0.2 0.1 0.1 0.2 0.1 0.1 -0.2 -0.3 -0.2 0.4 -0 0.2 -0 -0.1 0.1 -0 -0.3 0.1 0.3 0.1 0.2 -0 0.1 0.1 0.3 0.2 -0.4 0.2 -0.1 0 -0.3 0.1 0 -0 0.1 0.2 0.3 0.3 0.2 -0.1 -0.2 0.1 -0.1 0.2 0.1 0.2 -0.3 0.1 -0.2 -0 0 0.1 0 -0.1 -0 -0.2 -0.1 0.3 -0.2 -0.3
inf inf inf inf inf inf inf inf inf inf inf inf inf inf inf inf inf inf inf inf inf inf inf inf inf inf inf inf inf inf inf inf inf inf inf inf inf inf inf inf inf inf inf inf inf inf inf inf inf inf inf inf inf inf inf inf inf inf inf inf inf inf inf inf inf inf inf inf inf inf inf inf inf inf inf inf inf inf inf inf inf inf inf inf inf inf inf inf inf inf inf inf 398.2 397.5 395.4 393.7 392.2 390.9 389 387.7
386.1 384.5 383.6 381.7 379.9 378.6 377.1 375.4 374 372.1 370.8 369.1 367.5 366.4 364.6 362.9 361.8 359.9 358.5 357.1 355.2 353.6 352.5 350.8 348.8 347.3 345.8 344.4 342.7 341.2 339.8 337.9 337.1 335.2 333.6 332 330.5 329.1 327.5 326.1 324.4 322.7 321.3 320.1 318.2 317 315.6 313.7 312.7 310.9 309.3 307.9 306.4 304.9 303.6 302 300.7 299.3 297.9 296.4 295 293.4 292.3 290.7 289.5 288 286.6 285.4 284.6 282.7 281.5 280.4 278.6 278 276.5 274.9 273.7 272.2 271 270.4 268.9 267.5 266.4 265.2 264.2 262.7 261.9 260.6 259.4 258.3 257.3 255.9 255.1 254.1 253.1 252.1 251.3 250.3 249.2 248
247.4 246 245.2 243.9 243.5 242.7 241.2 241 239.9 239.2 238.2 237.3 236.8 236 235.2 234.1 233.6 232.8 232.2 231.7 231.2 230.2 229.8 228.8 227.7 227.5 227.3 226.9 226.1 225.1 224.9 224.3 223.7 223.1 222.8 222.4 222.3 221.6 221 221 220.5 219.9 220 219.4 219.3 218.6 218.2 217.9 217.5 217.5 217.3 217.4 216.7 217 216.4 216.1 215.6 215.9 215.4 215.5 215.4 214.9 215.1 214.9 215.2 214.5 214.3 214.2 214.4 214.8 214.4 214 214.3 214.2 214.3 214.2 214.2 214 214.2 213.9 213.9 214.5 214.5 214.3 214.4 214.3 214.3 214.3 214.7 214.6 214.6 214.7 214.6 214.8 215 215 215.3 215.3 215.7 215.4
215.7 215.1 215.4 216.1 216.1 215.8 215.9 216.3 215.9 216.1 216.2 216.4 216.5 216.6 216.3 216.7 216.7 216.7 216.9 216.9 216.7 216.9 216.8 216.8 217 217.5 217.5 217.4 217.4 217.2 217.3 217.7 217.4 217.5 218 217 217.6 217.6 217.2 217.2 216.9 216.9 217.4 217 216.9 216.7 216.6 216.4 216.5 216.6 216.3 216.3 215.8 215.6 215.4 215.4 215.4 215 215 214.6 214.3 214.4 213.7 213.9 213 213.3 213.1 212.7 212.5 212.2 211.9 211.6 211.4 210.9 210.5 210.3 209.8 209.7 209.5 208.9 208.4 207.8 207.6 207.1 206.9 206.4 206.2 205.3 204.9 204.3 204.1 203.4 203.5 202.7 202.2 201.8 201 200.7 200 199.6
198.8 198.3 198.1 197.4 196.4 196.1 195.6 195.1 194.8 194 193.4 192.3 192.1 191.8 191.2 190.5 189.4 189.5 188.4 187.8 187.4 186.4 185.9 185.3 184.5 184.1 183.2 182.7 182.3 181.8 180.7 180 179.7 178.6 178.4 177.5 177.1 176.1 175.8 175 174.3 173.9 173.1 172.6 172 171.1 170.7 169.9 169.3 168.8 168.2 167.5 166.7 166.6 165.8 165.2 164.7 163.8 163.8 163 162.6 162 161.3 160.5 160.2 159.7 158.8 158.9 158.1 157.8 157.4 156.9 156.2 155.8 155.1 155.1 154.7 154 153.4 153.3 152.9 152.7 152 151.6 151 150.8 151.1 150.4 150 149.8 149.3 149 148.9 148.7 148.2 148.4 148 147.7 147.5 147.2
147.1 146.9 146.4 146.8 146.1 146.6 146.1 145.8 146.1 146 145.6 145.9 145.9 145.6 145.1 145.6 145.4 145.8 145.6 145.3 145.6 145.5 145.9 145.8 145.7 145.9 145.9 146 146 146.5 146.5 147 146.7 147.1 147 147.2 147.3 147.8 148.2 148.3 148.2 148.3 148.6 149 149.4 149.7 149.9 150.4 150.5 150.5 151.2 151.1 151.6 151.7 152.6 152.9 153 153.1 153.9 153.6 154.1 154.8 154.8 155.6 156.2 155.8 156.5 156.7 157.7 157.2 157.7 158.8 158.3 159.1 159.9 160 160.3 160.7 161.4 161.6 161.8 161.9 162.5 163.1 163.5 163.8 164 164.3 165.4 165.7 165.8 166.2 166.7 167 167.7 167.6 168.1 168.6 168.7 169.3
169.6 170.2 170.4 170.2 170.6 171.2 172 172.2 172.4 172.5 173.1 172.8 173.6 173.6 173.9 174.2 174.5 174.6 175.2 175.3 175.2 176 175.6 176 176.4 176.5 176.6 176.8 176.9 177.2 177.3 177.5 177.7 177.5 177.7 177.8 178.2 178.4 178.4 178.6 178.4 178.3 178.4 178.4 178 178.7 178.3 178.3 178.4 178.4 178.5 178.5 178.4 178.4 178 177.8 177.7 177.6 177.7 177.2 177.2 176.8 176.7 176.3 176.2 176.2 176.1 176 175.8 175.5 175.3 174.8 174.7 174.7 174.4 173.8 173.5 173.3 172.8 172.6 172.2 172.1 171.7 171.1 171.2 170.4 169.8 169.9 169.3 169.2 168.9 168.5 167.6 167.6 166.7 166.6 165.8 166 165.1 164.9
164.1 164.1 163.8 163 162.3 162.1 161.4 161.2 160.6 160.3 159.9 159.1 158.8 158.3 157.5 157.4 157.2 156.1 155.5 155.1 154.6 154 153.6 153.3 152.7 152.2 151.6 151.7 150.9 150.8 150.1 149.3 148.9 148.4 148 147.6 147.2 146.7 145.9 145.7 145.3 144.7 144.3 143.8 143 142.7 142.6 142.4 141.7 141.3 141.2 140.3 140.2 139.8 139.4 139.5 138.4 138.5 137.8 137.7 137.3 136.7 136.6 136.6 136 135.4 135.4 135 134.9 134.7 134.8 134.1 134 134.1 133.4 133.2 133 133.2 132.8 132.6 132.5 132.5 132.7 132.5 132.4 132.3 131.7 131.9 131.7 131.9 131.5 131.9 131.5 132 131.7 131.8 131.2 131.7 132 131.8
132 131.8 131.9 131.7 131.8 132.1 132 132.2 132.2 132.7 132.1 132.3 133 132.8 133.1 133.2 133 133.4 133.7 133.7 134.3 134.2 134.4 134.1 134.3 134.9 134.9 135.3 135.2 135.9 136 135.6 136.5 136.4 136.5 137 137.5 137.9 137.7 137.8 138 138.7 138.5 138.8 139.3 139.6 139.8 140.3 140.8 140.6 141 141.3 141.8 142 142 142.7 142.9 143.5 143.7 143.5 143.8 144.5 145.1 145 145.2 145.9 146.1 146.5 146.4 147 146.9 147.6 147.9 147.9 148.5 148.9 148.9 148.7 149.3 149.9 149.7 150.3 150.6 150.9 151.3 151.9 151.4 151.8 152.2 152.6 153.5 153.1 153.5 153.8 153.6 154 154.2 154.5 154.9 154.9
155.3 155.3 155.5 155.5 155.9 155.8 156.3 157 157 156.8 156.8 157.1 157.2 157.6 157.4 158 157.8 158 157.8 158.1 158.2 158.1 158.4 158.5 158.3 158.3 309.2* inf* inf* inf* inf* inf* 158.5* 158.9* 159.1 158.7 158.8 158.6 158.6 158.7 158.6 158.7 158.4 158.6 158.4 158.2 158.3 157.9 157.9 158.1 157.9 157.9 157.9 157.5 157.2 157.3 157.3 156.8 156.4 156.7 156.6 156.3 155.6 155.7 155.4 155.2 154.8 154.9 154.6 154.7 154.1 153.4 153.6 153.1 153.1 153.2 152.8 152.4 152.2 152.5 151.2 152.2 151.3 150.8 150.9 149.8 150 150 149.4 149 148.9 148.4 148.1 147.4 147.9 147.3 146.9 146.7 146.2 145.5
145.5 145.3 144.8 144.8 144.2 144 144.2 143.7 143.2 142.8 142.5 142.3 141.8 141.4 141.3 140.6 140.5 140.6 139.8 139.4 138.7 138.8 139 138.4 138.2 137.5 137.6 137.4 136.9 136.4 136.2 136 135.6 135.8 135 135 134.8 134.6 134.1 133.9 133.8 133.3 133.3 133.2 133 132.2 132.4 132.2 132 131.5 131.7 131.5 131.2 131.3 130.4 130.8 130.9 130.5 130.4 130 130 130 129.8 129.8 129.4 129.4 129.5 129.3 129.3 129 129.5 128.7 129 129.2 129.1 128.7 129 129 129.1 128.9 129.1 128.7 129 128.7 129.2 128.8 129.3 129.4 129.3 129.5 129.4 129.7 130 130.1 130.6 130.4 131 131 131.3 131.1
131.2 131.7 131.7 132.2 132.1 132.8 133 133.1 133.5 133.9 134.4 134.5 134.6 135 135.1 135.8 136.1 136.1 136.9 137.3 137.5 137.9 138.5 138.9 138.7 139.9 139.6 140.3 140.9 141.3 141.6 141.7 142.5 143.1 143.1 143.8 144.1 144.7 145.3 145.2 145.9 146.8 146.8 147.7 147.9 148.2 148.8 149.1 149.9 150.2 150.9 151.5 151.4 152.2 152.3 153.1 153.7 153.9 154.7 154.9 155.4 156.2 156.2 157 157.7 157.9 158.5 158.6 159.2 159.6 160.1 160.5 160.8 161.2 162 161.7 162.5 163 163.4 163.6 164 164.3 164.7 165.1 165 165.5 166.2 166.2 166.8 166.8 167.1 167.6 167.7 168.4 168.5 168.4 168.9 169.1 169.2 169.6
170 170.5 170.3 170.5 170.7 171 170.7 170.9 170.8 171.1 171.7 171.2 172 171.9 172.1 171.9 172.1 171.8 171.8 172.1 172.4 171.8 171.8 171.8 171.9 172 172.1 171.8 171.6 172.2 171.4 171.3 171.4 171.2 171.1 170.8 170.9 170.7 170.4 170 170 169.9 170 169.3 169.1 168.6 168.7 168.4 168.2 167.5 167.6 167.1 167 166.6 166.4 165.9 165.8 165.1 164.8 164.7 164.4 164 164 163.3 162.9 162.5 161.6 162 161.4 160.7 160.4 159.9 159.3 159.3 158.7 158.2 157.4 157.6 157.2 156.5 155.8 155.7 155 154.4 154.5 153.3 153.2 152.7 152.4 151.4 151.5 151.1 150.4 149.9 149.7 148.7 148.2 147.8 147.4 147.1
146.8 146 145.9 145.2 144.6 144.1 143.6 143.5 142.9 142.1 141.9 141.4 140.8 140.8 140.1 139.8 139.2 138.8 138.3 138.1 137.5 137.4 136.8 136.5 136 135.9 135.2 135.2 134.6 134.4 134.1 134 133.5 132.8 132.8 132.5 132.3 132.1 131.4 131.3 130.9 130.9 130.5 130.7 130.2 129.8 130 129.3 129.7 129.2 129 129.3 129.1 128.8 128.8 128.5 128.3 128.3 128.4 128.3 127.9 128.2 127.9 128 128.1 128.1 127.8 128.5 128.2 128.3 127.8 128.3 128.4 128.4 128.4 128.5 128.5 128.6 129.2 128.9 129.5 129.1 129.6 129.8 129.9 129.9 130.5 130.6 130.7 131.1 131.4 131.4 132 131.9 132.6 132.6 133 133.2 133.2 133.9
134.4 134.4 135 134.9 135.3 135.8 136.1 136.7 137.1 137.8 137.3 138 138.8 138.6 139.3 139.9 140 140.4 141.2 141.7 141.6 142.2 142.7 143 143.8 143.9 144.4 144.7 145.1 145.6 146.5 146.9 147.3 147.9 148 148.6 148.8 149.7 150.5 150.6 150.8 151.3 151.7 152.3 152.4 153.2 153.5 154.2 154.3 154.6 155.6 155.7 156.4 156.7 157.7 157.8 158 158.2 158.7 159.2 160 159.8 160.3 160.9 161.1 161.3 162.3 162.3 163.2 163.4 163.5 163.5 163.9 164.7 164.6 164.9 165.3 165.6 166 165.8 166.4 166.6 166.8 167.1 167.7 167.9 168.3 167.9 167.9 168.4 168.7 169 169.2 169 169.3 169.5 169.6 169.9 169.6 170.1
169.9 170.1 170.3 169.9 170.3 170.2 170.2 170.2 170 170.2 170.5 170.5 170.1 170.5 169.9 169.6 170.1 169.6 169.7 169.6 169.6 169.5 169.2 169.1 169.1 168.9 168.8 168.5 168.3 168.2 167.7 168 167.4 167.4 166.9 166.3 166.4 166.3 165.8 165.8 165.4 164.9 164.6 164.3 163.6 164 163.4 162.9 162.8 162 162.1 161.4 160.8 161 160 159.9 159.6 159.2 158.6 158.4 157.7 157.5 157.3 156.4 156.1 155.8 155.3 154.6 154.5 154 153.4 152.9 152.4 152.1 151.5 151.3 151 150.5 150.1 149.6 148.9 148.3 148 147.7 146.9 146.5 146.3 145.5 145.1 144.8 144.7 144.1 143.5 143 142.6 142.3 141.5 141.1 140.6 140.5
139.9 139.9 138.9 138.5 138.5 137.9 137.5 137 136.4 135.9 135.7 135.7 135.2 134.9 134.6 134.4 133.6 133.3 133.2 133.1 132.6 132 131.9 131.3 131.6 131.3 130.7 130.7 130.4 130.1 130.3 130.2 129.6 129.5 129.2 129.3 128.7 128.5 128.7 128.6 128.2 128.5 127.9 128.3 128.1 128.4 127.6 127.7 127.6 127.4 127.8 127.6 127.5 127.9 127.2 127.5 127.5 127.7 127.9 128 127.9 128.1 128.1 128.1 128.5 128.2 128.9 128.5 128.7 129.2 129.3 129.4 129.6 129.6 129.9 130.1 130.5 130.3 130.6 130.9 131.3 131.8 131.7 131.7 132.5 132.9 132.9 133 133.6 133.7 134.5 134.5 134.9 135.3 135.8 136.2 136.4 136.6 137 137.4
137.9 137.9 138.6 139 139.5 140.1 140 140.8 140.6 141.3 142 142.4 143 143.3 143.6 144.5 144.6 145.1 145.5 146.2 146.5 146.7 147.6 148.1 148.3 148.9 149.4 149.4 149.9 150.7 151.3 151.4 151.8 152.1 153.2 153.2 153.6 154.3 154.4 154.9 155.1 155.5 156.2 156.8 156.9 157.5 157.8 158.2 158.7 158.9 159.3 159.7 160 160.4 160.8 161.3 161.8 162 162.2 162.8 162.8 163.3 163.5 163.9 163.7 164.5 164.8 165.1 165.2 165.9 165.9 166 166.5 166.6 166.4 166.7 167 167.7 167.7 167.9 167.9 168.4 168.3 168.2 168.3 168.4 168.8 168.6 168.3 168.6 168.8 168.9 169.5 169.4 168.8 169.1 169.1 169 169.1 169
169.4 169.2 168.8 168.8 168.6 168.7 168.7 168.6 168.5 168.4 168.2 167.8 168 167.9 167.5 167.2 166.8 166.9 166.8 166.7 166.6 166.4 165.9 165.8 165.5 164.8 165.1 164.8 164.3 163.9 163.9 163.2 163 162.8 162.4 162.5 161.9 161.7 160.8 160.6 160.4 160 159.5 159.5 158.7 158.5 157.8 157.8 157 156.6 156.2 156.1 155.6 154.8 154.9 154.2 153.7 153.6 152.5 152.5 152 151.1 151.1 150.5 150.2 149.9 149.6 148.5 148.4 148 147.1 147.1 146.5 145.8 145.7 145.2 144.7 143.9 144 143.7 143.2 142.4 142 141.6 141 140.9 140.6 139.9 139.8 139.1 139.3 138.6 137.7 137.2 137 136.3 136.2 136.1 135.6 135.3
134.6 134.6 134.2 133.8 133.2 133 133.1 132.3 132 132.1 131.7 131.3 131.3 130.9 130.5 130.2 129.9 129.6 129.7 129.3 129.5 129 128.7 128.5 128.5 128.3 128.1 127.9 128.3 127.8 128.3 127.5 127.7 127.2 127.2 127.2 127.1 127.4 127.4 127 127.2 127.2 126.9 127.2 127.3 127.2 127.1 127.4 127.2 127.3 127.5 127.3 127.6 127.7 127.7 127.8 127.8 127.9 127.8 127.7 128.5 128.4 128.4 128.8 128.4 129.2 129.4 129.4 129.6 129.6 130.1 130.3 130.2 130.8 130.6 130.9 131.1 131.1 131.4 131.7 131.7 131.9 132.5 133.1 132.7 133 133.5 134.1 133.9 134.2 134.6 134.7 135 135.4 135.6 135.9 136.4 136.2 136.6 137
137.6 138 137.6 138.1 138.6 138.9 139.1 139.3 139.9 139.6 140.3 140.7 140.9 141.1 141.2 141.9 142.1 142.5 142.6 143.4 143.4 143.7 144 144.3 144.8 144.8 145.2 144.9 146 146 146.3 147 146.6 147.1 147.6 148.1 148.2 148.5 148.7 148.7 149.1 149.6 149.6 149.9 150.4 150.6 150.5 150.6 151.1 151.4 151.3 151.7 152.3 152.5 152.5 152.2 152.9 153.2 153.1 153.1 153.5 153.6 153.8 153.8 154 154.3 154.5 154.6 154.5 155 154.8 154.3 155 154.4 155 155.1 155.1 305.5* inf* inf* inf* inf* inf* 155.5* 155.8* 155.5 155.8 155.5 155.8 155.5 155.5 156 155.7 155.1 155.2 155 155.5 154.9 154.9 154.8
154.9 154.9 154.4 154.4 154.5 153.9 154.1 154 153.7 153.5 153.6 153.2 153 153 153.1 152.6 152.5 151.8 151.8 151.9 151.4 151.5 151 151.3 150.5 150.8 150.5 150.1 149.4 149.6 149.2 148.7 148.5 148.2 148.2 147.7 148 147.2 147.5 146.9 146.7 146.6 145.8 145.8 145.5 145.3 145.2 144.5 144.2 143.6 143.6 143.3 143.4 142.5 142.8 142 141.7 141.3 141.2 140.9 140.5 140.6 139.6 139.7 139 139 138.6 138.5 138 137.9 137.4 137.1 137 136.4 136 135.9 135.6 135 135 134.3 134.4 134.3 134.1 133.4 133.7 133.2 133.1 132.2 132.3 132.3 131.6 131.8 131.4 131 131.1 131 130.8 130.4 130.1 130
130 129.8 129.3 129.2 129.2 128.8 128.4 128.7 128.6 128.5 128.3 127.8 127.8 127.4 128 127.5 127.3 127.5 127.1 127.3 127.2 127 127.1 126.8 127.1 127.2 126.8 126.8 126.5 126.8 127 126.8 126.5 126.6 126.9 126.9 127 127.1 126.9 127.2 127.3 127.1 127.6 127.7 127.8 127.7 127.9 127.7 128 128.4 128.6 129 128.9 129.4 129.2 129.3 130.1 130.4 130.4 130.3 130.9 131.3 131.6 131.9 132 132.7 132.6 133.1 133.7 133.7 134.1 134.2 135 135.3 135.3 135.9 136.4 136.7 137 137.6 137.8 138.2 138.4 139.3 139.4 140.3 140.5 140.7 141.1 141.5 142.3 142.8 142.9 143.5 143.8 144 144.9 145.3 145.7 146.3
146.4 147.2 147.6 148 148.8 149.2 149.6 149.7 150.5 150.9 151.2 151.7 152.2 152.5 153.3 153.2 153.7 154.4 155 155.1 155.7 156.1 156.8 157 157.7 158.2 158.4 159 159.3 159.4 159.9 159.9 160.6 161 161.1 161.8 162.4 162.5 163 163.2 163 163.8 164.5 164.6 164.6 165 165.3 165.5 165.9 166.2 166.1 166.5 167 166.8 167.1 167.3 167.3 167.8 168 168.3 168.1 168.3 168.7 168.9 168.5 168.9 169 169.3 169.5 169.4 169.1 169.4 169.2 169.4 169.6 169.4 169.6 169.4 169.4 169.7 169.1 169.3 169.6 169.3 169.2 169.1 169 168.9 169 168.9 168.9 168.5 168 167.7 167.7 167.4 167.4 166.8 166.9 167
166.4 166.2 166 165.7 165.4 165.4 165.4 164.8 164.1 164 163.8 163.3 163.2 162.8 162.2 161.8 161.9 161.3 161.1 160.9 160.5 159.8 159.4 159.3 158.7 158.8 157.7 157.6 157 156.8 155.9 156.1 155.3 155.3 154.6 154.5 153.5 153.2 152.4 152.4 152 151.1 151.2 150.8 149.5 149.6 149.2 149 148.2 148 147.1 147.1 146.4 146.1 145.2 144.8 144.6 143.8 143.6 143.4 142.6 142.1 141.6 141.1 140.8 140.2 140 139.4 138.8 138.5 138.1 137.8 137.2 137 136.7 136.1 135.8 135.7 134.9 134.7 134.5 134.2 133.9 133.5 133 132.5 132.4 131.8 131.7 131.1 130.7 130.8 130.1 130.1 129.9 129.7 129.2 129.5 129.1 128.3
128.4 128.2 127.9 128 127.8 128 127.6 127.4 127.4 127 126.9 126.8 126.8 126.4 126.7 126.2 126.6 126.4 126.3 125.9 126.2 125.9 126.3 126.1 126.3 126.5 126.8 126.5 126.5 126.5 126.7 126.6 126.6 126.8 126.8 127.3 127.5 127.3 128 127.8 128.3 128 128.4 128.7 128.7 128.5 129.5 129.1 129.6 129.8 129.7 130.7 131 131.3 131.1 131.8 131.9 132.1 132.7 133 133.6 133.2 133.8 134.1 134.6 134.7 135.2 135.9 135.8 136.5 136.8 137.2 137.7 137.8 138.6 138.5 139.2 139.4 139.8 140.4 140.7 141.5 141.9 142.1 142.9 143 143.5 144.1 144.4 144.7 145.5 145.3 146.1 146.8 147.1 147.7 148.4 148.5 148.9 149.3
150.2 150.1 150.9 150.7 151.5 152.1 152.2 152.8 153.4 154.1 154.5 154.6 155.1 155.1 155.9 156.1 156.4 156.9 157.6 157.7 158.2 158.8 158.9 159.3 159.8 160.1 160.1 160.7 160.8 161.4 161.8 162 162.2 162.8 163.1 162.8 163.3 163.6 164.3 164.1 164.5 164.8 165 165.3 165.8 165.6 165.8 166.1 166.1 166.4 166.5 166.4 166.6 166.8 167.3 167.3 167.2 167.6 167.6 167.5 167.5 167.7 167.8 167.8 168 167.9 167.7 168.1 167.9 167.6 168.2 168.1 167.5 168 167.8 167.8 167.4 167.2 166.9 167.1 167.2 166.7 166.7 166.5 166.2 166.3 166.2 165.8 165.6 165.6 165.4 165.2 165.1 164.9 164.3 164.3 164.1 163.8 163.3 163.1
162.5 162.7 162.2 161.3 161.7 161 161 160.2 160 159.9 159.3 159 158.5 158.1 158.2 157.4 157 156.8 156.3 156.1 155.5 154.9 154.8 154.4 154 153.5 152.8 152.4 151.8 151.7 151.1 150.8 150.4 149.8 149.6 149.1 148.3 148.2 147.8 146.9 146.9 146 145.8 145.4 144.8 144.3 144.1 143.8 143 143.4 142.3 141.7 141.5 141.2 140.6 140.5 139.8 139.5 138.7 138.4 138.3 138.1 137.3 136.8 136.4 136 135.6 135.3 135 134.4 134.2 133.9 133.7 133.1 132.6 132.6 132.3 132.1 131.4 131.6 130.9 130.4 130.2 130.1 130.1 129.4 129 129 129.1 128.7 128.3 128.3 127.7 128.1 128 127.7 127 127.1 126.9 126.8
126.7 126.3 126.1 126.4 126.2 126.3 126.4 126.1 126.2 126 126 125.9 125.7 125.9 126.2 126.2 126.4 125.8 126.4 126 125.9 126.1 126.2 126.1 126.5 126.9 126.8 127 127.1 127 127.3 127.5 127.3 127.7 128.1 128.3 128.7 128.2 128.9 129.2 129.3 129.5 129.5 130 130.3 130.9 131.2 130.8 131.7 131.9 131.7 132.3 132.8 132.9 133.4 133.6 134.5 134.5 134.7 135.4 135.5 136.1 136.1 136.9 137 137 137.9 138 138.9 139.3 139.2 140 140.5 140.7 141 141.7 142 142.6 142.8 143.5 143.5 144.6 144.6 145.1 145.8 145.9 146.3 147.2 147.7 147.8 148.2 148.6 149.3 149.8 150.3 150.5 150.7 151.3 151.6 151.9
152.2 152.8 153.2 153.6 154 154.3 155.2 155.4 155.6 156 156.8 157.3 157.7 157.7 158.3 158.9 158.8 159 159.5 159.5 160.3 160.2 160.6 161.4 161.3 161.4 162.3 162.2 162 162.8 162.6 163.3 163.6 163.8 164 164.4 164.5 164.7 164.6 164.9 165.2 165.1 165.3 165.7 166.1 166 165.9 166 166.6 166.3 166.6 166.8 166.4 166.6 166.5 166.6 166.6 166.9 167 166.8 166.7 166.6 166.9 166.5 167.2 166.6 166.4 166.5 166.7 166.5 166.2 166.4 166 165.5 165.8 165.3 165.8 164.8 165 165.2 164.5 164.5 164.1 163.7 164.1 163.7 163.2 163.3 163.1 162.6 162.5 162.5 161.5 161.5 161.2 161.4 160.5 160.4 159.8 159.7
159.3 158.7 158.4 158.1 157.9 157.7 157.3 156.9 156.4 156.2 155.4 155 154.8 154.3 154.2 154.1 153 152.8 152.6 152.1 151.5 151.1 150.6 150.7 149.7 149.4 148.8 148.3 148 147.8 147 146.6 146.5 145.6 145.3 144.8 144.6 143.7 143.7 142.8 142.9 142.6 141.8 141.5 141.1 140.5 140 139.8 139.3 138.8 138.3 138.1 137.9 136.9 136.7 136.7 135.9 135.7 135.2 134.7 134.4 133.9 133.7 133.4 133.1 132.8 132.2 132.2 131.9 131.3 131.4 130.9 130.5 130.4 130.2 129.8 129.1 129.3 128.8 128.5 129 128.4 128.1 128.1 127.5 127.4 127.2 126.5 127.1 127 126.3 126.3 126.1 126.3 126.1 126.1 125.7 125.4 125.7 125.3
125.6 125.5 125.7 125.2 125.5 125.4 125.6 125.4 125.4 125.4 125.6 125.1 125.6 125.5 125.8 125.9 125.7 125.8 125.8 126.3 126.1 126 126.4 126.3 126.5 126.4 127 126.8 126.9 127.2 127.5 127.9 127.3 127.6 128 128.3 127.9 128.2 128.2 128.8 128.9 129.5 129.4 129.6 130 130.2 130.3 130.7 130.7 131.1 131.5 131.9 131.9 132.2 132.6 132.7 132.8 133.4 133.4 133.4 133.9 134.3 134.2 134.8 134.9 135.1 135.6 135.9 136.3 136.6 137 137 137.7 137.6 138.1 138.3 138.5 138.7 139.4 139.3 139.4 140.3 140.5 140.5 140.8 141.4 141.4 142 142.3 142.8 142.9 143.2 143.5 143.9 143.9 144.3 144.9 144.8 145.1 145.1
145.7 145.6 146.1 146.6 146.9 146.9 147.1 147.6 147.8 147.6 148.2 148.3 148.9 148.8 148.9 149.1 149.4 150.1 149.6 149.9 150.3 150 150.3 151 151.3 150.8 150.9 151.5 151.7 151.5 151.8 151.9 152.1 152.1 152.5 152.3 152.6 152.5 152.6 152.9 153.1 153 153.3 152.8 303.5* inf* inf* inf* inf* inf* 153.4* 153.3* 153.3 153.8 153.5 153.5 153.4 153.4 153.4 153.4 153.4 152.9 153.1 153.1 153.1 152.8 152.7 152.8 152.5 152.9 152.2 152.4 152 152.2 151.7 151.7 151.8 151.6 151.2 151.1 150.8 150.9 150.4 150.4 150 149.7 150 149.8 149.3 149 149.3 148.5 148.1 148.2 148.1 147.7 147.8 147.3 147 146.9
146.7 146.1 146.4 145.7 145.6 145 145.3 144.6 144.6 144.3 143.9 143.8 143.2 143 143 142.1 142 141.7 141.2 141.4 141 140.7 140.7 140.2 139.7 139.3 139.1 139.1 138.6 138.1 138 137.4 137.3 136.9 136.5 136.3 136.2 135.3 135.8 135.4 134.6 134.9 134.8 133.5 133.5 133.5 133.2 133 132.8 132.4 132.1 131.9 131.8 131.4 131.2 131 130.8 130.4 130.2 129.6 129.9 129.5 129.4 129.2 128.9 128.7 128.4 128.2 127.8 127.9 127.5 127.6 127.3 127.1 127.1 127 126.6 126.6 126.3 126.2 125.8 126.1 125.8 125.6 125.8 125.5 125.4 125.6 125.6 125.5 124.9 125.2 125 125 125.2 124.9 124.9 125.4 125.1 125
125 125.3 125.4 125.1 124.8 125.3 125.5 125.3 125.3 125.4 125.7 125.7 125.6 125.7 125.7 125.8 126.2 126.6 126.7 126.8 127 127.3 127.2 127.4 127.7 127.8 128.3 128.5 128.6 128.9 129.5 129.4 130.2 130.3 130.4 130.9 131.2 131.5 131.9 132.3 132.2 132.9 133.2 133.7 133.7 134.3 134.8 135.1 135.1 136.1 136.1 136.7 137.5 136.9 138.1 138.6 138.5 139.1 139.6 139.7 140.1 140.8 141.1 141.9 142.2 142.3 143.2 143.6 143.7 144.3 144.6 145.1 145.6 146.5 146.3 147 147.5 148.3 148.5 149.4 149.5 149.8 150.4 150.5 151.1 151.8 152 151.9 153.1 153 153.7 154.3 154.6 155.4 155.4 155.9 156.3 156.2 157 157.6
157.5 158.4 158.3 158.7 158.9 159 159.6 159.9 160.6 160.7 161.1 161.6 161.5 161.9 162.2 162.8 162.7 163.4 163.9 163.9 163.8 164 164.5 164.7 165 165.3 165.2 165.4 165.8 165.7 166.1 166.2 166.3 166.1 166.4 166.5 166.6 166.7 167.2 167 166.9 167.1 166.9 167.1 167.4 166.7 167.2 167.2 167.2 167.2 167.1 167.2 167.1 167 166.8 166.6 166.6 166.6 166.4 166.6 166.1 166.2 166.2 165.6 165.9 165.3 165.1 165.1 164.9 164.4 164.4 164.2 164 164.2 164.1 163.5 163.5 162.8 162.9 161.9 161.6 161.4 161.4 161.2 160.9 160.4 159.9 159.7 159.3 158.9 158.8 158.5 158.3 157.3 157.2 156.6 156.1 155.8 155.7 155.2
154.4 154.1 153.9 153.1 152.6 152.7 152 151.6 151.2 151 150.6 150.2 149.2 149 148.7 148.2 147.7 147.4 146.8 146.6 145.8 145.7 145 144.3 144.2 143.6 143 142.5 142.5 141.8 141.4 140.8 140.6 140.1 139.4 139.3 138.7 138.5 138.3 137.2 137 136.8 136.6 136.3 135.3 135 134.6 134.7 134.1 133.9 133 132.4 132.6 132 131.8 131.2 131.3 131 130.4 129.7 129.7 129.5 129 129 128.7 128.6 128.3 128.1 127.8 127.6 127.5 127.1 126.8 126.6 126.5 126.3 125.7 126.1 125.7 125.8 125.4 125.4 125.4 125.2 125.2 125 124.9 124.6 125 124.6 124.6 124.3 124.2 124.4 124.6 124.4 124.6 124.7 124.6 124.7
124.7 125 124.8 124.9 124.8 124.9 125.4 125.1 125.3 125.5 125.5 126.1 126.1 126 126.3 126.4 126.7 126.9 127.4 127.6 127.7 127.7 128.1 128 128.9 129 129 129.5 129.8 130.4 130.2 130.4 130.8 131.3 131.8 131.9 132.4 132.7 133.1 133.2 133.6 133.9 134.4 134.5 135 135.6 135.6 136.3 136.9 137.2 137.5 138.1 138.1 138.4 138.9 139.4 139.8 140.5 140.8 141 141.6 142.3 142.8 143.1 143.5 143.3 144.1 144.8 145.4 145.9 146.1 146.5 146.9 147.3 148 148.5 148.7 149.2 149.5 149.6 150.1 150.7 151.2 151.4 151.8 152.6 152.9 153.3 153.4 153.8 154.4 155 155.2 155.6 156 156.7 156.7 157 157.2 158
158.5 158.8 158.9 159.4 159.6 159.8 160.2 160.6 161 160.9 161.2 161.7 162 161.8 162.4 162.5 162.5 163.1 163.4 163.4 163.6 163.7 163.9 164.4 164.2 164.2 164.7 164.7 165 164.8 165.3 165.3 164.9 165 165.7 165.4 165.3 165.2 165.5 165.5 165.4 165.6 165.6 165.7 165.7 165.6 165.7 165.3 165.3 165.3 165.4 165.2 165.2 165 165.3 164.9 164.8 164.5 164.2 164 164 163.7 163.7 163.4 163.4 163.1 162.9 162.6 162.4 161.7 162 161.7 161.4 161.2 160.9 160.4 160.2 160.4 159.2 159.1 159 158.6 158.5 158.1 157.5 157.6 157.1 156.6 155.9 156.2 155.6 155 154.9 154.3 153.9 153.7 153 152.9 152.5 152
151.3 150.9 151.2 150.6 149.5 149.5 149.2 148.7 147.9 147.8 147.5 146.8 146.9 145.7 145.7 145 144.8 144.1 143.7 143 142.6 142.2 142.1 141.2 140.8 140.9 140.3 139.7 139.3 139.1 138.7 138 137.6 137.5 136.8 136.5 136.3 135.5 135.4 134.9 134.5 134.3 133.9 133.6 133.2 132.6 132.7 132.2 131.8 131.1 131.1 130.7 130.3 130.2 129.7 129.8 129.4 128.9 128.7 128.5 128.2 128 127.1 127.7 127.1 127 127 126.3 126.2 125.9 126 126 125.5 125.7 125.4 125.2 124.8 124.7 124.7 124.5 124.5 124.5 124.5 124.4 124 123.9 124 124 124.4 124.1 124.1 124.1 124 124 123.9 124.4 124.1 124.4 124.3 124.2
124.3 124.7 124.8 124.9 125.2 125.2 125.2 125 125.3 125.7 126 126.1 126.5 126.7 126.6 126.9 126.9 127.7 127.4 127.8 128.4 128.3 128.5 129 129.3 129.7 130 130.2 130.6 130.6 131.2 131.1 131.8 131.9 132.2 132.6 133.2 133.5 133.7 133.9 134.8 135 135.1 135.8 136.2 136 137.4 137.4 137.7 137.9 138.6 139.2 138.9 139.7 140.5 140.6 141.3 141.3 141.9 142.1 142.7 143 144 143.8 144.6 144.9 145.4 146 146 146.8 147.1 147.2 148.1 148 148.6 149.1 149.2 150.1 150.1 151.1 150.9 151.8 152 152.1 153.2 153.2 153.5 154 154.7 154.7 154.8 155.5 156.2 156.1 156.2 156.6 157 157.3 157.9 158.2
158.4 158.9 159.1 159.3 159.6 160.2 160.4 160.4 160.6 161.3 161.3 161.6 161.3 161.8 161.8 162.3 162.8 162.6 162.8 162.8 163.7 163.1 163.2 163.3 163.9 163.8 164 164.2 164.3 164.2 163.9 164.5 164.5 164.6 164.5 164.7 164.7 164.5 164.9 164.7 164.6 164.4 164.7 164.5 164.2 164.1 164.3 164.2 164.1 163.7 163.8 163.6 163.4 163.6 163.2 163 163.3 163.1 162.9 162.5 162.6 162.2 161.8 161.5 161.9 160.9 160.8 160.8 160.2 160.4 160.1 159.8 159.4 159 158.7 158.5 158.4 158 157.4 157.2 156.8 156.8 156.2 155.8 155.3 155 155.1 154.4 153.9 153.8 153.1 152.7 152.4 152 151.7 151.9 151.2 150.4 150.7 149.6
149.2 149 148.7 147.8 147.8 147.4 146.8 146.4 145.8 145.3 144.9 144.6 144 143.4 143.3 142.8 142.6 142 141.7 141.2 140.9 140.2 139.7 139.4 138.9 138.4 138.3 137.7 136.9 136.5 136.4 136.3 135.8 135.3 134.6 134.7 134.4 133.7 133.5 132.9 132.6 132.1 132.1 131.7 131.8 131.1 130.7 130.6 129.9 129.9 129.2 129.5 129.1 128.8 128 128 127.4 127.6 127.1 127 126.6 126.7 126.2 126.1 126.3 125.7 125.4 125.6 125.1 124.9 125 125 124.5 124.3 124.2 124.2 124.3 124.1 124 123.9 123.9 123.6 123.7 123.7 123.8 123.6 124 123.1 123.9 123.5 123.9 123.9 123.6 123.4 123.8 123.8 124.3 124.1 124 124.3
124 124.7 124.6 124.2 124 124.8 124.4 124.7 125.3 125.1 124.9 125.2 125.9 125.8 126.2 126.3 126.5 126.3 126.5 127.2 127.3 127.4 127.7 127.7 127.8 127.6 128.1 128.3 128.7 128.7 129.2 129.1 129.7 129.6 130.5 130.3 130.4 130.7 130.8 131.4 131.6 131.7 132 132.5 132.3 133 133.6 133.6 133.9 134.2 134.4 135 134.8 134.9 135.7 136.2 136.1 136.5 136.5 137 137.3 137.2 137.9 138.2 138.3 138.7 138.7 139.2 139.6 139.8 140.3 140.4 140.5 141.1 141.5 141.5 141.6 141.8 142.3 142.6 142.9 143.3 143.4 143.5 143.8 144.6 144.5 144.8 144.8 145.1 145.3 145.9 145.9 146.1 146.4 146.7 147 147.1 147.3 147.4
147.7 148.1 147.8 148.4 148.5 148.9 148.9 149 148.8 149.4 149.4 149.5 149.9 150 149.6 150.2 150.1 150.3 150.4 150.9 150.7 150.4 150.6 151.1 150.9 151 300.8* inf* inf* inf* inf* inf* 151.3* 151.3* 151.3* 151 151.4 151.4 151 150.9 151 151.2 151.3 150.9 151 150.7 150.7 150.5 150.8 150.5 150.5 150.2 150.2 150.3 150.3 150.5 149.7 149.4 149.5 149.4 149.4 148.8 149.1 148.6 148.3 148.5 148.3 148.1 148 147.4 147.5 147.4 147 147.1 146.9 146.4 146.5 146 146 145.8 145.5 144.9 145.2 144.5 144.3 143.7 143.9 143.4 143.7 142.8 143 142.5 142 142 142 141.5 140.9 140.7 140.8 140.4
140 139.9 139.2 139.7 138.8 138.6 138.4 137.4 138 137.3 136.8 137.1 136.4 136.2 135.8 135.5 135.3 135 134.7 134.7 134.1 134.2 133.5 133.6 133.1 132.8 132.1 132.3 132 131.7 131.6 131.2 131 130.7 130.5 130.2 129.8 129.6 129.6 128.7 128.7 129 128.4 128.2 128.2 127.3 127.5 127 126.8 127.2 126.9 126.6 126.4 126.1 126 125.9 126.1 125.6 125.4 124.9 125.1 124.8 125.1 124.6 124.6 124.2 124.5 124.2 124.1 123.5 124 123.9 123.4 123.4 123.5 123.7 123.4 123.3 123.2 123.3 123.5 123.3 123.1 123.6 123.1 123.2 123.2 123.5 123.4 123.3 123.3 123.5 123.6 123.6 123.5 123.5 124 123.6 124.1 124.4
124.6 124.4 124.5 124.6 125.2 125.1 125.4 125.3 125.6 126.3 126.1 126.3 126.6 126.9 127.2 127.4 128 128.1 128.4 128.1 128.4 129.4 129.4 129.8 130 130.6 130.8 131.1 131.2 131.7 132.3 132.4 132.6 133.3 133.7 134.3 134.3 134.8 135.2 135.9 135.9 136.3 136.4 137.6 137.5 138.3 138.3 139 139.4 140 140.3 140.4 141.6 141.5 141.9 142.5 142.8 143.2 143.7 144.3 144.6 145.2 145.7 145.8 146.3 146.9 147.2 147.6 148.1 148.7 149 149.2 149.7 150.3 150.8 150.8 151.7 151.7 152.2 152.8 153.1 153.5 154.1 154.1 154.7 154.8 155.1 155.6 156.3 156.7 157.2 156.9 157.6 158 158.7 158.2 158.3 159.1 159.6 159.3
159.7 159.8 160.4 160.7 161 161.4 161.6 161.9 161.9 162.3 162.3 162.7 162.4 163 162.8 163.3 163 164 163.7 164.1 163.9 163.9 164.1 164.5 164.5 164.8 164.6 164.9 165 164.8 165 164.7 164.8 164.8 165 164.9 165 165.1 164.7 165.2 164.6 164.2 164.7 164.6 164.3 164.4 164.4 163.8 164 164 163.7 163.3 163.4 162.9 162.9 162.4 162.8 162.5 161.7 162 161.8 161.6 160.9 160.9 160.5 160.7 160.3 159.8 159.7 159.3 159.1 158.6 158.2 157.9 158 157.7 157.1 156.8 155.9 155.9 155.6 154.9 155.1 154.4 154.1 153.9 153.2 153 152.1 152.1 151.4 151.2 151 150.4 150 149.2 148.9 148.5 148.3 148
147.7 147.3 146.5 146.1 145.5 145.3 144.8 144.4 144 143.8 142.9 142.9 142.1 142.1 141.1 140.8 140.4 140.2 139.9 139.3 139 138.1 137.6 137.2 137.3 136.8 136.1 135.7 135 134.8 134.6 134.3 133.9 133.5 132.7 132.9 131.9 132 131.6 131.5 131.1 130.5 130.2 129.8 129.6 129.2 129.1 128.3 128.3 127.6 127.6 127.7 127.3 126.7 126.7 126 125.9 125.6 125.8 125.4 125.3 125.3 125.1 124.4 124.5 124.2 124.1 124.5 123.8 123.4 123.8 123.2 123.3 123.7 122.9 123.5 123 122.9 123.1 122.6 123 122.6 122.8 122.8 123 123 122.6 122.9 122.6 123 122.7 123 123.2 123.1 123.4 123.3 123.7 123.6 123.3 124.2
124 124.2 124.5 124.4 124.6 124.9 125.3 125.2 125.7 125.5 126.2 125.8 126.7 126.5 127.2 127 127.4 127.2 128.5 128 128.8 128.8 129.4 129.4 129.8 130.2 130.3 131 130.9 131.5 132 132.3 132.3 133 133.9 133.8 133.9 134.7 134.8 135 135.4 136.1 136.5 137 137.2 137.3 138 138.3 138.6 139.3 139.9 140 140.3 140.9 141.3 141.8 142.5 142.3 143.1 143.5 144.1 144.1 144.9 145.3 145.6 145.9 146.1 147 147.2 147.7 148 148.7 148.8 149.1 149.6 150.4 150.9 150.8 151.2 151.7 152 152.3 152.9 153.5 153.6 154.2 154.1 154.6 155 155.1 155.6 155.7 156.3 156.2 157 157.5 157.7 157.8 158.1 158.2
158.7 159.2 159.4 159.3 159.7 160.1 160.3 160.5 160.9 160.9 160.9 161.2 161.5 161.6 162 161.5 162 162.4 162.4 162.7 162.5 162.7 162.8 162.9 162.6 163.2 163.3 162.9 163.6 163.1 163 163.2 163.2 163.4 163 163.2 163.3 163.2 163.2 163.2 162.6 163.1 163 162.7 162.6 162.4 162.6 162.3 162 162.2 161.8 161.9 161.7 161.8 161.4 160.8 160.5 160.5 160.5 160.2 160 159.8 159.5 159.4 159.1 159 158.8 158.3 157.6 157.7 157.3 157.6 157 156.4 156.2 155.9 155.5 155.2 154.9 154.3 153.9 153.8 153.4 152.8 152.4 152.5 151.7 151.7 150.8 150.8 150.2 150 149.8 149 148.6 148.2 147.7 147.3 146.8 146.5
146.2 146.1 145.5 145 144.4 144.3 143.8 143.2 143 142.1 142.2 141.5 141 140.7 140.2 139.6 139.3 139.1 138.3 137.9 137.8 137.2 137 136.5 135.9 135.5 135.5 134.8 134.3 134.3 133.4 133.8 132.9 132.7 132.1 132 131.9 131.1 130.8 130.3 130.1 129.9 129.3 129.1 129.2 128.8 128.2 128.2 127.7 127.5 127.2 126.9 126.7 126.3 126.3 125.7 125.8 125.3 125.2 125 124.6 124.5 124.5 124.2 123.8 123.9 123.7 123 123.3 123.2 123.3 123.1 123.1 122.9 122.7 122.5 122 122.4 122.7 122.8 122 122.6 122 122.7 122.6 122.1 122.3 122.5 122.7 122.7 122.4 122.7 122.7 122.8 123 122.7 123.1 123.3 123.2 123.5
123.6 123.7 124.1 124 124.1 124.2 124.4 124.4 124.8 125.4 125.6 125.6 126.1 126.1 126.6 126.3 126.7 126.8 127.3 127.7 127.7 128.3 128.6 129 129.4 129.5 129.4 129.6 130.4 130.6 130.9 131.5 131.6 132.3 132.6 133 133.7 133.6 134 134.3 135 135.1 135.3 135.7 136.6 137.1 137.4 137.5 137.9 138.4 139 139.2 139.7 140.3 140.6 141 141.6 141.9 142.1 142.6 142.9 143.3 144 143.8 144.3 144.8 145.7 145.8 146.3 146.7 146.8 147.1 147.8 148.3 148.5 149.1 149.5 150.1 150.3 150.9 151 151.5 152 152.2 152.5 152.9 153.3 153.5 153.8 154.6 154.5 154.7 155.2 155.4 155.5 156.3 156.3 157.1 156.7 157.4
157.7 158 158.3 158.5 158.9 159.2 159.2 159.2 159.5 159.7 160.1 160.1 160 161 160.6 161 160.8 161.1 161.2 161.6 161.5 161.7 161.7 161.8 162 161.9 162.2 162.2 162.3 162 162.1 162.4 162.1 161.9 162.4 162.5 162.4 162 162 161.8 162.1 162.1 161.9 161.8 161.7 161.3 161.3 161.3 161.4 161.4 161.2 160.8 160.9 160.3 160.5 160.5 160.2 160.2 159.7 159.6 159.3 158.8 158.5 158.3 158.2 158.2 157.5 157.3 157.5 156.8 156.9 156.5 155.8 155.6 155.2 155.4 154.9 154.3 153.8 153.8 153.4 152.9 152.3 152.2 152.3 151.8 151.1 150.5 150.7 149.9 149.7 149.3 148.9 148.5 148.1 147.8 147.3 146.9 146.5 145.8
145.8 145.3 144.9 144.1 144.2 143.5 143.3 143.3 142.1 142 141.8 141.3 140.8 140.8 139.7 139.5 138.9 138.5 138.4 137.9 137.1 137 136.7 136.1 135.9 135.2 135.2 134.8 134 134 133.6 133.1 132.6 132.3 132.1 131.8 131.3 131.2 130.6 130.1 129.8 129.6 129.5 128.8 128.7 128.4 127.8 127.6 127.6 127.4 126.8 126.8 126.2 126.1 126 125.3 125.1 125.2 125.2 125 124.4 123.8 124.1 124.2 123.6 123.7 123.1 122.8 123 122.8 122.8 122.6 122.8 122.3 122.2 122.2 122 122.2 121.7 122 122.1 121.7 121.6 121.7 121.8 121.6 121.8 122 122 121.8 121.9 122 122.3 122.1 122 122.2 122.6 122.5 122.4 122.5
122.8 122.9 123.3 122.9 123.2 123.1 123.2 123.3 123.2 123.5 123.9 123.9 124 124.3 124.5 124.7 124.8 124.7 125 125.3 125.6 125.5 126 125.9 126.4 126.5 126.6 126.9 126.9 127.4 127.6 127.9 128.4 128.5 128.5 128.8 129.1 129.5 129.8 129.9 129.7 130.3 130.4 130.9 131.3 131.1 131.6 132 132.5 132.3 132.9 133.1 133.5 133.5 134.2 134.2 135 134.7 135.1 135.7 135.8 136.2 135.9 136.2 136.6 136.7 137.4 137.7 137.9 138.2 138.4 138.8 138.8 139.3 139.7 139.8 140 140.3 141 140.9 141.2 141.3 141.6 142.1 141.9 142.2 142.8 142.8 142.9 143.4 143.6 143.7 144.3 144.1 144.1 144.7 144.9 145.1 145.4 145.3
145.8 145.6 145.7 146 146.3 146.7 146.9 146.5 147.1 146.7 147.2 147.4 147.8 147.4 147.7 148.2 148.5 148.2 148.1 148.6 148.3 148.2 148.5 148.5 148.9 148.7 298.8* inf* inf* inf* inf* inf* 149.1* 149.2* 149.1* 149.5 148.8 149.3 148.9 149.2 148.9 148.8 149 148.6 148.7 148.3 148.8 148.5 148.2 148.6 148.6 148.2 148.1 148.1 148 148 147.8 147.7 147.5 147.4 147.2 147.2 147 147.1 146.6 146.5 146.4 145.9 146.1 145.7 145.6 145.4 144.8 145 145 144.6 144.4 144.4 144.1 143.6 143.6 143.1 143 143 142.3 142 142 141.7 141.5 141.2 141.1 140.8 140.5 140.3 140 139.9 139.6 138.9 138.7 138.3
138.5 138 137.9 137.4 137.3 137.2 137 136.5 136.3 135.6 135.4 135 135.1 134.7 134.3 133.8 133.7 133.6 133.2 133.1 132.5 131.9 132.1 131.5 131 130.7 130.7 130.5 130.3 130.2 129.6 129.9 129.1 129.1 128.9 128.8 128.3 127.9 128.1 128.1 127.7 127 126.3 126.7 126.7 126.4 126.2 125.9 125.4 125.3 124.8 125.2 125.2 124.4 124.5 124.2 124 123.8 123.9 123.5 123.2 123.1 123.2 123.2 122.8 122.9 122.4 123 122.6 122.2 122.4 122 122.2 121.9 122.1 121.7 122 121.9 121.6 121.8 121.6 121.4 121.3 121.3 121.3 121.4 121.4 121.2 121 121.3 121.8 121.5 121 121.6 121.8 121.8 121.8 121.8 121.8 122.1
122 122.5 122.5 122.8 122.7 122.9 123.3 123.6 123.5 123.6 123.8 123.7 124.4 124.2 124.5 124.9 125.1 125.7 125.8 125.8 126.5 126.8 126.7 127.3 127.2 127.4 127.9 128.2 129 129.3 129.1 129.6 130 130 130.5 130.5 131.5 131.5 132.4 132.8 132.6 133.3 133.5 134 134.2 134.8 135.6 135.4 136.3 136.5 136.9 137.4 137.9 138.2 138.9 139.1 139 139.9 140.4 140.5 140.9 141.6 141.8 142.2 143 143.2 144.2 144.2 144.6 145 145.3 146.1 146.1 146.9 147.2 147.2 147.9 148.5 148.8 149.1 149.5 150 150.5 150.7 150.9 151.1 151.7 152.1 152.9 153.3 153.1 153.3 153.8 154.3 154.9 154.6 155.3 155.8 155.7 156.7
156.2 156.7 157 157.6 157.7 157.6 158.5 158.8 158.6 158.8 159.4 159.9 159.4 159.8 160 160.5 160.9 160.6 160.8 161 161.4 161.4 161.4 161.7 161.9 161.5 161.5 161.9 161.9 162.1 162.3 162.3 162.7 162.6 162 162.3 162.6 162.2 162.7 162.4 162.2 162.1 162.4 162.4 162.1 162.2 162 162.2 161.9 161.7 161.5 161.8 161.4 161.6 161.2 161.4 161.1 160.8 160.6 160.4 160.6 159.9 159.5 160 159.7 159.4 158.8 159.1 158.7 158.3 157.8 157.6 157.4 157.3 157.3 156.9 156 156 155.7 155.2 155.1 154.9 154.2 153.9 154.1 153.7 153.3 152.6 152.3 152 151.7 150.5 150.6 150.2 150.1 149.4 149.3 148.5 148.2 148.2
147.3 147.3 146.8 146 145.6 145.3 145.1 144.4 144.2 144 143.4 143.2 142.4 141.8 141.6 141.5 141.1 140.3 140 139.3 139 138.7 138.3 137.9 137.4 136.8 136.6 136.1 135.5 135.2 134.8 134.5 133.7 133.8 133.3 133.1 132.4 132.3 131.6 131.2 131.2 130.6 130.3 130 129.5 129.6 129.2 128.6 128 127.9 127.5 127.5 127.1 126.5 126.3 126.1 126 125.5 125.2 125.1 125 125 124.2 123.7 124.1 123.7 123 123 123 122.6 122.7 123 122.4 122.2 121.8 121.7 121.9 121.8 121.6 121.5 121.2 121.5 121.3 121.6 121.4 121.3 121.2 121.4 120.8 120.7 120.6 121 121.2 121.3 121.2 121.1 121.4 121.3 121.2 121.8
121.8 121.6 121.8 121.6 121.9 122 122.4 122.5 122.1 122.2 122.7 122.8 123 123.1 123.4 123.6 124 123.8 124 124.5 124.6 125.1 125.1 125.5 125.8 126.3 126.4 126.6 126.9 126.8 127.4 128 128.1 128.1 128.9 129.2 129.6 129.9 130.2 130.5 130.6 131.6 131.4 131.9 132.5 132.4 133.5 133.6 134 134.1 134.5 134.9 135.3 136 136.2 136.4 136.9 137.4 137.7 138.4 138.9 138.9 139.2 140.2 140.3 141 141.1 141.5 141.6 142.2 142.6 143.1 143.8 143.8 144.2 144.9 145.4 145.4 146.3 146.4 147 147.3 147.6 148 148.5 149 149.4 149.6 150 150.4 150.7 150.7 151.4 151.9 152 152.2 152.8 153.1 153.4 153.5
154.1 153.8 154.5 154.5 155.3 155.2 155.7 156 156.1 156.6 156.9 156.7 157 157.6 157.9 158.3 158.4 158.5 158.4 159.1 158.9 159.2 159.2 159.3 159.9 159.6 159.9 159.8 160.3 160.2 160.3 160.7 160.7 160.2 160.4 160.9 161.2 161 161.1 160.9 160.8 161.1 160.7 161 160.9 160.6 160.8 160.8 160.5 160.9 160.4 160.9 160.3 160.4 160.3 160.2 159.9 159.8 160.1 159.5 158.9 159.3 159.4 159 158.7 158.6 158.3 157.9 157.9 157.6 157.6 157.3 156.8 156.9 156.5 156.1 156.1 155.5 155.6 155.7 155.2 154.4 154.1 153.9 153.7 153.4 152.8 152.6 152.3 152.3 151.5 151.3 150.9 150.8 150.2 150.3 149.5 149.5 149 148.4
148.1 147.6 147.2 146.8 146.2 146.1 145.3 145.4 144.8 144 143.9 143.8 143.2 142.6 142.2 142.2 141.8 141.1 140.4 140.5 140 139.2 138.8 138.6 138.2 137.6 137.2 137 136.8 136.3 136 135.1 135 134.7 134 133.6 133.3 133.2 132.7 131.9 132 131.4 131.2 130.5 130.4 130.1 129.5 129.3 128.9 128.7 128.1 128.1 127.3 127.4 126.9 126.6 126.6 126.2 125.5 125.6 125.1 125.1 124.7 124.6 124.4 123.9 124.2 123.8 123.5 123.2 123.3 122.8 122.6 122.5 122.5 122.2 122.1 121.9 121.7 121.4 121.9 121.4 121.4 121 121 120.5 120.7 121 120.8 120.7 120.8 120.4 120.7 120.5 120.8 120.6 120.8 120.5 120.6 121
120.5 120.7 120.8 121 121.5 121.1 121.1 120.8 121.2 121.5 121.1 121.8 122.1 121.8 122.1 122.1 122.2 122.5 122.9 123.1 123.3 123.3 123.6 123.8 124.1 124 124.6 124.9 125.2 125.3 125.6 126 125.9 126.8 126.5 127.1 127.2 127.8 128 128.7 128.8 129.4 129.4 129.6 129.6 130.4 130.8 131 131.3 131.9 132.6 132.2 133 133 133.7 134.3 134.3 134.9 135.2 135.5 136.1 136.4 137 137.5 137.8 137.9 138.2 138.8 139.4 139.3 140 140.7 140.8 141 141.5 142.1 142.4 142.6 143.1 143.3 144.2 144.5 144.9 145.4 145.9 146.1 146.3 146.8 147 147.5 148 148 148.4 149.1 149.6 149.6 150 150.6 150.8 151.2
151.5 152.1 152 152.4 152.6 153.2 153.5 153.6 153.7 154.6 154.4 155 154.6 155.3 155.7 155.8 155.8 156.1 156.9 156.9 156.7 157.4 157.3 157.6 157.7 157.9 157.9 158.2 158.7 158.6 158.6 158.8 158.7 159 158.9 159.1 159.4 159.9 159.4 159.6 159.6 159.6 159.9 159.8 159.9 159.7 159.5 159.8 159.7 159.7 159.6 159.7 159.8 159.8 159.6 159.5 159.7 159.7 159.3 159.1 159.3 158.6 158.7 158.7 158.5 158.4 158.3 158 157.8 158 157.5 157.2 157 157.1 156.7 156.9 156 156 155.9 155.5 155.4 154.9 154.9 154.8 153.9 154.1 153.9 153.5 152.7 152.8 152.5 152.1 151.4 150.9 151.2 150.9 150.8 150.2 150 149.6
148.8 148.8 148.2 148 147.6 147.1 146.5 146.6 145.8 145.6 145.3 144.9 144.4 143.9 143.6 143 142.8 142.3 141.7 141.8 141.2 140.9 140.5 139.6 139.7 139.5 138.8 138.7 137.9 137.3 136.8 137 136.4 136.2 135.7 135.6 135.1 134.6 134.4 133.3 133.1 132.4 132.6 132.1 131.4 131.3 131.4 130.7 130.3 130 129.9 129.4 128.9 128.8 128.4 127.7 127.4 126.9 127.2 126.8 126.1 126.2 125.6 125.3 124.9 124.8 125 124.2 124.2 124.1 123.9 123.3 123.4 123.1 122.7 122.9 122.2 122.3 122.1 121.8 121.3 121.9 121.5 120.9 121.2 121.1 120.9 120.8 121.1 120.5 120.7 120.4 120.4 120.4 120.4 120 120.3 120.1 120.1 120.5
120.4 120.2 120.2 120.4 120.3 119.8 120.4 120.1 120.2 120.2 120.3 120.2 120.3 120.7 120.2 120.8 120.8 120.9 121.1 120.9 121.3 121.3 121.6 121.4 121.7 122.3 121.7 122 122.1 122.5 122.8 122.6 123.1 123.4 123.3 123 123.6 123.7 124.1 124.5 124.5 124.5 124.9 124.7 125 125.4 126 125.9 126.1 126.7 126.5 126.8 127.3 127.3 127.2 127.6 128.5 128.1 128.5 129 129.1 129.3 129.8 129.8 130.4 130 130.9 130.9 131.3 131.8 132.4 132.2 132.3 132.8 132.8 133.6 133.6 133.5 133.6 134 134.6 134.9 135.1 135.4 135.5 135.9 136.2 136.4 136.9 137.2 137.4 137.8 137.9 138.2 138.2 138.4 138.7 138.8 139.5 139.6
139.9 140.3 140.3 140.6 140.8 140.8 141 142 141.8 142 141.7 142.1 142.6 142.8 142.6 142.9 143.2 143.3 143.7 143.8 144.1 144 144.2 144.3 144.4 144.9 144.7 144.9 145.5 145.6 145.3 145.6 145.3 145.9 145.8 145.7 146.6 145.8 146.5 146.5 146.6 146.7 146.4 146.6 296.9* inf* inf* inf* inf* inf* 146.9* 146.6* 146.8 146.9 146.8 147.1 146.6 146.7 146.7 147 146.8 147 146.6 146.9 146.6 146.4 146.6 146.3 146.4 146.2 146.2 145.9 146 145.8 145.5 145.1 145.3 145.2 145.1 144.8 144.7 144.6 144.3 144.6 144.3 144.2 143.7 143.6 143.3 143.5 143.3 143.2 142.9 142.6 142.1 142 141.9 141.4 141.1 141.1
141.1 140.8 140.1 140 139.9 139.8 139.6 139.3 139.2 139 138.6 138.4 137.9 137.9 137.6 137.2 136.8 136.6 136.1 135.9 136 135.8 135.4 134.9 134.8 134.5 134.2 134.3 133.5 133.2 133.2 133.1 132.6 132.3 131.8 131.8 131.1 131.2 130.8 130.1 130.2 129.8 129.7 129.6 129.2 129.1 128.7 128.4 128.2 128.1 127.6 127.1 127.1 127.1 126.8 126.3 126.2 126.1 125.7 125.9 125.4 125.1 125 124.5 124.3 124.5 123.9 123.9 123.5 123.8 123.3 123 123 122.6 122.5 122.2 122.3 121.7 121.9 121.4 121.3 121.6 121.6 121.5 120.8 121 120.8 120.7 120.6 120.6 120.6 120.1 120.1 119.8 120.4 120.3 120.1 120.1 120.1 119.8
119.7 119.7 119.9 120.1 119.6 119.6 119.6 120 119.8 119.7 119.8 119.8 119.5 119.8 119.7 119.7 119.6 120 120.1 120.6 120.6 120.6 120.2 120.6 120.9 120.8 121 121.5 121.6 122.1 122 121.9 122.1 122.5 122.8 122.9 123.1 123.4 123.8 123.9 124.1 124.7 124.3 124.7 125 125.6 125.8 126.2 126.5 126.8 127.1 127.8 128.2 128.2 128.8 128.8 129.1 129.4 130 130.3 130.8 130.9 131.7 132 132.3 132.6 132.6 133.6 133.9 134.4 134.3 134.9 135.3 135.7 136.4 136.6 136.6 137.4 137.9 138.3 138.8 139.1 139.2 140 140.3 140.8 141.2 141.4 141.7 142.3 142.7 143.1 142.9 144 144.5 144.7 145.3 145.6 146 146.3
146.9 146.8 147.4 148 148.5 148.8 148.7 149.5 149.6 150.1 150.5 150.8 151.4 151.5 151.8 152.2 152.6 153 153 153.4 153.6 154.3 154.5 154.7 154.9 155.1 155.2 155.6 156 155.9 156.4 156.5 157.1 157.2 157 157.3 157.7 157.8 157.9 158.4 158.4 158.6 158.5 158.8 158.9 158.7 159.3 159.4 159.4 159.7 159.5 160.2 159.7 159.8 159.9 159.8 160.2 160 160 160.1 160.2 160.1 160.3 160.2 159.7 160.2 159.8 159.7 160.1 159.5 159.7 159.6 159.7 159.6 159.3 158.9 159.1 158.6 158.8 158.3 158.7 157.9 157.9 157.9 157.5 157.7 157.2 156.9 156.7 156.5 156.4 156 155.8 155.7 155.2 155.1 154.6 154.6 153.9 153.9
153.8 153.4 153.1 152.8 152.1 152.1 152 151.2 150.9 151 150.7 149.8 149.4 149 148.9 148.2 148.1 147.9 147.5 147.1 146.6 146.2 146 145.6 145 144.4 144 143.9 143.6 143.1 142.2 142.7 141.6 141.5 141.2 140.5 140 139.3 139 138.6 138.6 138.2 137.4 137.3 137 136.1 135.6 135.1 135.1 134.7 134.5 133.9 133.2 132.9 132.8 132.2 132.1 131.9 130.9 131 130.4 129.8 129.7 129.2 128.6 128.3 128.8 127.9 127.5 127.4 126.9 126.5 126.4 126.3 125.4 125.2 125.1 124.8 124.4 124.3 124.1 123.5 123.3 123.4 122.9 122.7 122.6 121.8 122.1 121.7 121.6 121.5 121.4 121.5 121 121 120.8 120.7 120.5 120.5
120.2 120 120 119.9 119.5 119.8 119.3 119.3 119.5 119.4 119.7 119.6 118.8 119.2 119.3 119 119.2 119.5 119.3 119.1 119.3 119.7 119.4 119.5 119.4 119.5 119.6 119.6 120 120.1 120.3 120.5 120.2 120.6 120.8 120.7 121.4 121.1 121.8 121.5 121.8 121.8 122.4 122.5 122.9 123.3 122.8 123.5 123.3 124 124.2 124.5 124.4 125.1 125.3 125.5 126.1 126.4 126.6 127 127.3 127.6 127.7 128.3 128 128.8 129.2 129.5 130.1 130.2 130.3 130.9 131.3 131.7 132.3 132.3 132.7 132.7 133.8 134.1 134.4 134.9 135.4 135.6 136 135.9 136.8 136.8 137.7 137.9 138.2 138.9 139.1 139.5 139.7 140.3 140.3 140.9 141.4 141.7
142.1 142.7 143.3 143.4 143.6 144.6 144.8 145.1 145.3 146.3 146.3 146.4 146.7 147.2 147.9 147.9 148.3 148.2 149.2 148.9 149.8 150.1 150.6 150.4 151 151 151.7 151.7 152.5 152.7 152.8 153.3 153.1 153.5 153.8 154 154.7 154.8 154.9 154.9 155.2 155.5 155.7 155.7 155.8 156.6 156.7 156.3 156.9 156.7 157.3 157.2 157.6 157.4 157.6 157.6 157.7 158 158.2 158.2 158.4 158.3 158.3 158.4 158.1 158.3 158.4 158.4 158.5 158.6 158.3 158.7 158.4 158.4 158.3 158.2 158.3 158.2 158.2 157.8 157.9 157.9 157.8 157.8 157.9 157.5 157.2 157.1 156.8 156.8 156.3 156.7 156.6 155.7 155.6 155.3 155.2 155.3 154.6 154.4
155 154 154.2 153.7 153.6 153.2 152.9 153 152.5 152.1 151.7 151.7 151.1 151 150.6 150.6 150.2 149.7 149.1 149.1 148.7 147.9 147.8 147.8 146.9 146.4 146.4 146.1 145.9 145.7 144.7 144.3 144 143.5 143.5 143.1 142.6 142.1 141.6 141.5 140.6 140.2 140.4 139.3 139.1 139 138.5 138 137.6 137.4 137.2 136.7 136.4 135.8 135.5 134.5 134.7 133.8 133.9 133.3 133 132.7 132.3 131.9 131.3 131.3 131 130.5 130 129.6 129.1 129 128.9 128.1 127.6 127.5 127.4 127 126.6 126.2 125.7 125.9 125 125 124.7 124.5 124 123.7 123.6 123.3 123.6 122.9 122.8 122.2 122.1 122 121.9 121.2 121.1 120.8
120.5 120.8 120.6 120.5 120 120 119.8 119.8 119.6 119.6 119.6 119 119 118.8 118.8 118.7 119.1 118.5 118.8 118.9 119 119 118.8 118.5 118.8 118.5 118.8 118.9 118.9 119 118.9 119.2 119.1 119.4 118.9 119 119.2 119.2 119.5 119.7 119.7 120.2 119.7 120.3 120.4 120.6 120.6 121 121.2 121.1 121.4 121.4 121.9 122.3 122.4 122.5 123.2 122.9 123.1 123.6 123.5 124.1 124.2 124.4 124.5 125.2 125.9 126 126.4 126.2 127 127.3 127.6 128 127.8 128.3 128.7 128.9 129.5 129.3 130.1 130.7 131.1 131.2 131.8 132.1 132.2 132.9 133 133.4 134.1 134.4 134.8 135 135.5 135.8 136 136.6 137.1 137.7
138.1 138 138.7 138.9 139.4 139.4 140.6 140.8 140.9 141 141.8 142.2 142.2 142.5 142.8 143.7 143.9 144.6 144.7 145.5 145.7 145.8 146.3 146.5 147 147.3 147.8 148 148.3 148.5 148.8 149.2 149.4 150.2 150.4 150.3 150.8 150.6 151 151.5 152.2 152.5 152.5 152.7 153 153.6 153.4 153.3 153.7 154.5 154.5 154.4 154.9 154.8 155 155.3 155.4 156 155.8 156 156.3 155.9 156.7 156.5 157 157.1 157.1 156.7 156.7 157.1 156.9 157.1 157.4 157.4 157.2 157.5 157.5 157.3 157.5 157.5 157.2 157.3 157.4 157.3 156.9 157.2 157.1 157.5 157.1 156.7 156.8 156.5 156.7 156.3 156.2 156.2 156.1 156.2 155.5 155.8
155.5 155.8 155.1 154.6 154.4 154.8 154 154 153.4 153.8 153.4 153.3 153 152.9 152.5 152.1 151.8 151.5 151.2 151.1 150.6 150.6 150.4 150.1 149.5 149.3 149 148.4 148.2 147.6 148 147.3 147.2 146.5 146.4 146 145.5 145.3 144.6 144.3 144 143.5 142.9 142.9 142.5 141.7 141.2 141.1 141.1 140.6 140.2 139.6 139.1 139 138.4 138.1 137.8 136.8 136.8 136.3 136.2 135.9 135.3 135.1 134.4 134.3 133.5 133.4 133.1 132.8 132.3 132 131.5 131.3 130.5 130.3 130 130 129.3 129.1 128.6 128.4 127.4 127.5 127.5 127 126.7 126.8 125.8 125.8 125.2 125.2 124.9 124.6 124.3 123.7 123.6 123.2 123.2 122.6
122.8 122.4 122.1 122 121.3 121.5 121.3 121 120.8 120.5 120.4 120.1 119.8 119.9 119.6 119.8 119.3 119.2 119.1 119.2 119 119.2 118.8 118.4 118.5 118.9 118.6 118.6 118.3 118.2 118.3 118 118.2 118.1 118.6 118.4 118.3 118.4 118.1 118.3 118.6 118.5 118.5 118.3 118.6 118.5 118.4 118.6 118.9 118.9 119.2 118.8 119.2 119.1 119.2 119.6 119.7 119.7 119.9 120 120.1 120.3 120.3 120.6 120.5 120.8 120.7 121.1 121.4 121.2 121.4 122 122.4 122 122.4 122.6 122.6 122.9 123.3 123.2 124 124.1 123.9 124.4 124.4 125 125.3 125.3 125.1 125.7 125.9 126.3 126.9 126.7 126.9 127.7 127.5 127.8 128 128.2
129 128.8 129.3 129.4 129.5 130.1 130 130.4 130.8 131 131.2 131.7 131.8 132.3 131.8 132.3 132.7 133.1 133.5 133.5 133.9 134.2 134.5 134.9 134.9 134.9 135.4 135.7 136.1 135.9 136.7 136.7 136.9 137.2 137.3 137.3 138 138.1 138.3 138.6 138.6 139 138.9 139.5 139.2 139.7 140.1 140.1 140.3 140.5 140.7 141.1 141.3 141.7 141.4 141.5 141.8 142.1 142.2 142.5 142.5 142.5 142.8 142.7 143 142.8 143.1 143.2 143.5 143.7 143.4 143.4 143.9 144 144.3 143.8 144.3 144.4 144.3 144.2 294.1* inf* inf* inf* inf* inf* 144.4* 144.5* 144.6* 144.7 144.7 144.5 144.7 144.6 144.1 144.2 144.7 144.6 144.2 144.4
144.3 144.4 144.2 144.1 144.1 144.1 143.8 144 143.8 143.4 143.4 143.6 143.4 143.3 143.3 142.8 143.2 142.3 142.7 142.4 141.9 141.9 141.6 141.6 141.2 141.1 141.2 141.2 140.7 140.4 139.9 140.1 139.7 139.5 139.6 139.1 138.9 138.4 138.8 138.4 138.4 138.3 137.3 137.4 137.4 137 136.8 136.7 136.1 136.2 135.9 135.6 135.5 135 134.8 134.4 134.2 133.5 133.4 133 132.8 132.6 132.4 132.7 131.9 131.5 131.3 131.5 130.8 130.5 130 130 129.7 129.7 129.3 129 129 128.2 128.2 127.6 127.8 127.4 127.1 126.8 126.7 126.2 126.2 125.8 125.7 125.5 125.3 125.3 125 124.3 124.1 124.4 123.3 123.8 123.4 123.1
123.1 123.2 122.6 122.4 121.9 122.1 121.7 121.6 121.5 120.9 120.9 120.8 121.1 120.6 120.4 120.3 119.8 119.8 119.9 119.7 119.7 119.3 119.5 118.9 119 118.8 118.6 118.5 118.4 118.5 118.6 118.6 118.4 118.1 118.3 118.4 118.3 118.3 117.8 118.1 117.9 118.1 118.2 117.8 118 117.8 117.7 117.6 117.9 118 118 118 118.2 118.4 117.7 118 118.4 118.4 118.3 118.3 118.9 118.9 118.8 119.2 119.2 119.5 119.4 119.6 119.8 120.2 120.1 120.6 120.6 120.9 121.1 121.3 121.3 121.9 121.8 122.6 122.7 122.9 122.9 122.9 123.7 124 123.9 124.5 124.7 125.1 125.5 126 125.7 126.2 126.8 127.2 127.4 127.7 128.2 128.6
128.5 129.3 129.4 129.9 130.2 130.8 131.3 132 131.8 132.5 132.2 132.9 133.5 133.7 134.3 134.6 134.8 135.1 135.9 136.3 136.6 137.1 137.5 138 138.7 138.8 138.8 139.4 139.9 140.1 140.5 141.1 141.3 141.6 142.1 142.7 143 143.1 144 144.2 144.5 144.7 144.9 145.5 146.1 146 146.5 146.8 147.3 147.4 148 148.1 148.8 149.2 149.4 149.6 150.1 150.2 150.9 151.4 150.9 151.7 151.9 152.3 152.4 152.6 152.3 153.1 153.5 153.9 153.8 153.8 154.5 154.5 154.7 155.1 155.4 155.7 155.7 155.5 156 156.1 156.3 156.6 156.4 156.9 156.6 156.9 156.9 157.4 157 157.2 157.3 157.4 157.2 157.3 157.3 157.5 157.5 157.9
157.6 157.6 157.7 157.4 157.4 157.1 157.5 157.3 157.4 157.2 157.1 157.3 157 157.2 156.9 156.7 156.8 156.3 156.5 156.6 156.2 156 155.7 155.3 155.4 155.4 155.3 154.9 154.7 154.4 154.4 154.2 154.1 153.7 153.4 153 152.8 152.3 152.4 151.7 151.7 151.4 151.3 151.2 150.6 150.1 149.9 149.4 149.4 148.8 148.9 148.4 147.7 147.6 147.1 147.1 146.7 146.2 145.8 145.2 144.9 144.7 144.4 143.8 143.6 143.2 142.7 142.1 142.1 140.9 141.1 141 140.2 140.1 139.8 139.2 138.5 138.1 137.8 137.5 137.5 136.8 136.6 135.8 135.7 135.1 134.8 134.3 134.1 133.3 133.1 133 131.9 131.9 131.3 131.2 130.9 130.6 130.2 130.1
129.4 129 128.8 128.4 127.7 127.4 127 126.4 126.9 126.2 125.9 125.2 125.2 125 124.6 124.3 124 123.3 123.5 123.2 122.8 122.7 122.6 122 121.7 121.7 121.2 121.2 121.2 120.7 120.3 120.3 119.9 119.9 119.5 119.6 119.5 118.9 118.8 118.8 118.6 118.5 118.2 118.1 118.4 117.7 118.1 117.9 118 117.9 117.8 117.3 117.4 117.3 117.4 117.3 117 117.7 117.6 117.1 117.5 117.5 117.2 117.1 117.7 117.8 117.9 117.6 118.1 117.9 117.9 118.1 118.2 118.4 118.4 118.6 118.6 118.8 118.7 119.3 119.6 119.5 119.6 120.2 119.8 120.1 120.5 120.6 120.7 121.1 121.2 121.6 121.8 122 122.2 122.3 122.8 123 123.5 123.6
124.2 123.8 124.3 125.3 125 125.2 125.8 125.9 126.2 127 127.4 127.4 127.7 128.1 128.7 128.9 129.1 129.7 130 130 130.4 131.1 131.2 132.1 132.5 132.5 132.8 133.3 133.5 134.2 134.2 134.7 135.2 135.2 136.3 136.2 136.7 137.2 137.4 137.8 138.2 138.7 138.9 139.3 139.8 140.3 140.3 141 141.5 141.9 142.3 142.3 142.7 143.2 143.4 143.9 144.1 144.9 144.7 145.4 146.2 145.6 146.1 147 146.9 147.6 147.8 148 148.2 148.4 148.7 149.3 149.5 149.9 150 150.5 150.7 151 151 151.4 151.8 151.8 152.4 152.4 152.4 152.9 152.8 153.2 153.3 153.7 153.9 153.9 153.9 154.2 154.6 154.3 154.9 154.9 154.9 155.2
155.5 155.1 155.2 155.8 155.8 155.9 155.9 155.9 156 156 155.7 156 155.9 156.1 155.9 156.1 156.2 156.2 155.9 156 155.7 155.9 155.8 155.9 155.4 155.5 155.7 155.7 155 155.2 154.9 155 154.8 154.8 153.8 154.2 154.5 154.1 153.6 153.6 153.3 153.3 153 152.7 152.4 152.4 152.1 151.9 151.8 151.2 151.3 151.1 150.6 150.2 150.2 149.9 149.3 149.1 148.8 149.2 148.4 148.3 147.7 147.5 146.9 146.5 146.5 146 145.7 145.7 144.8 144.7 144 144.1 144 143.1 143 142.6 142.4 142.2 141.6 141.1 141.1 140.2 140 139.3 138.9 139 138.1 137.8 137.4 137.1 136.5 136.7 136.3 135.7 135.1 134.7 134.5 134.3
133.4 0 -0.1 0 0.3 0 -0 -0.1 -0.2 0.3 -0.1 0 0 -0.2 0.2 0.3 0.2 -0 -0 -0.3 -0.3 -0 -0.2 0 0.5 0.6 0.1 0.2 0.1 0.1 0 0.2 0.2 0.2 -0.3 0.4 0.1 -0 0.1 -0.4 0.1 -0.1 -0.4 -0.2 0.3 -0.3 0.2 -0.2 0.4 -0.2 0.1 -0.1 0.1 0.1 -0 -0.1 0.2 -0.5 -0.2 -0.4 0.1 -0.4 0.1 0.1 0.1 0.2 -0.1 0.2 0.2 0 -0.4 0.2 0 -0.1 -0.3 0.4 0 0.2 -0.1 0.2 -0 0.2 0.1 0 -0 0.4 -0.1 0.3 -0.2 -0.5 -0.1 -0.1 -0.2 0.1 0.2 0.1 0.1 0.1 -0 0.4
-0.1 -0.3 0.1 -0.1 0.1 -0.2 0.3 -0.1 -0.2 -0.2 -0.2 0.3 0.2 -0.3 -0 -0 0.4 0 0 0.3 0.1 0.1 -0.2 0 -0.1 -0.1 -0.2 0 -0 -0.1 0.2 0 0.1 0.3 -0.1 -0 -0.3 0.2 -0.2 0.2 0.1 0.1 -0.1 -0.1 -0.3 -0.3 -0 -0 0 -0.2 -0.1 0.1 0.2 0.2 -0 -0.1 -0.2 0.2 0.3 -0.5 0.1 0 0.1 0 0.1 -0 0.1 0.1 -0.3 -0.3 0.3 -0.3 0 -0.4 0.1 0.2 0.1 0.1 -0.3 0.1 -0.1 -0.2 -0.1 0.3 -0.1 -0.2 0.4 0 -0.1 -0.1 -0.1 0.1 0.3 0.1 -0.2 0.1 -0.1 -0.2 -0.2 0.1
-0.3 0.2 0.1 0 -0.2 -0.2 0.1 -0.1 0.1 0 0.1 -0 0 0.1 0 0.3 -0.1 0.3 -0.1 -0.5 -0 0.3 -0.1 -0 0.1 0.1 -0 0.1 -0.1 0 -0.3 0 0.1 -0.2 0.5 0 -0.3 0.4 -0.1 0.4 0 0 0.1 0.2 0.1 0.2 -0 0.1 0.2 -0.3 0.2 -0.1 -0.1 -0 0.2 0.1 0 0.1 -0 -0 -0.1 -0.1 0.1 0.1 0.2 -0.3 -0.2 -0.2 -0.1 0.1 0.4 0.1 0.1 -0.3 -0.1 0.2 0 -0.4 0.2 -0.1 -0.3 0.2 0.1 0.1 0.1 0.4 0.2 -0.3 0.3 0.2 0 -0 0.1 -0 -0 0.2 -0.3 0.1 -0.1 0.4
-0 0 0 -0.2 0 -0.1 -0.2 0.2 0.2 -0.1 0.2 -0.1 -0.2 0 0 -0.3 0.2 0 -0.1 0.1 -0.2 -0.1 0.2 0.3 0.1 0.1 0.3 -0.2 -0.1 0.2 -0.2 0.2 0.3 -0 0.1 0 -0.3 0.3 -0.2 -0.1 0.1 -0.2 -0 -0.3 0 0.3 0 0.1 -0 -0 -0.2 0 -0.2 0.1 -0.1 0 -0.2 -0 0.1 -0 0.2 -0.2 -0.1 0.2 -0.2 -0.1 0.2 -0.2 0.3 0.1 0.3 0.2 -0.1 0 -0.1 0.3 0.1 -0.2 0 -0.1 -0.1 -0.1 0.5 -0.3 0.3 0 0.1 0.1 -0 -0.1 0.4 0.1 0.1 0.1 0.4 -0.4 -0 -0.2 -0.2 -0.2
0.1 -0.3 -0 -0.1 -0.3 -0.1 0.1 0.1 0 0.1 0 -0.1 -0.1 0 -0.2 -0.2 -0.4 -0.5 -0.2 0.1 0.2 0.1 0.2 0.1 0.3 -0.4 -0.2 -0.2 -0 -0 0.2 -0.2 0.2 -0.2 -0.3 -0.2 0.2 0.2 -0.2 -0.1 -0.1 0.2 0.2 -0.1 -0 0 0 0 -0 0.3 -0.1 0.2 -0.1 -0 -0.1 -0.2 -0.2 0 0.4 -0 0 0.2 0 0.2 -0.1 0.1 -0.4 -0.1 -0.2 -0.2 -0 0 0.2 0 -0.1 -0.3 -0.2 -0.1 0.2 -0.4 0 -0 -0.3 -0.2 -0 0.1 -0.3 -0.1 -0.2 -0 0.3 -0.3 -0 -0.3 -0.2 -0.2 0 0.1 0.1 0.5
0.2 0.3 0 0.2 -0.2 -0.1 0.4 -0.3 -0.2 0.1 -0.2 -0.1 0.3 -0 -0.1 -0.1 0.1 0 -0 0.1 -0.1 0.3 -0.1 -0.4 -0.1 -0.3 -0.1 0.4 0.1 -0.3 -0 -0.3 0.1 -0.2 -0 0.2 0.1 -0 -0.1 0 -0.2 -0.1 -0 0.1 -0.1 0.2 0 -0 0.2 0.1 0.1 -0.3 -0 -0.2 0.3 -0.1 0.2 0.1 -0.1 0 0.2 -0.1 -0 -0 -0 0.2 -0.2 -0.1 -0.1 -0.1 -0.2 -0 -0.3 -0.2 -0.1 0.2 -0.3 -0.1 -0.2 -0.2 -0.1 -0.3 -0.1 -0.1 -0.2 -0.2 0 0 -0.1 -0.4 0.3 0 -0.1 -0.4 -0.1 0.1 -0.3 -0.1 0.2 0
-0 0 0 -0.2 -0.3 -0.1 0.1 0 0.1 -0.1 0.6 0 0.1 -0.2 0.2 0.1 -0 0.1 -0 -0 0 -0.3 0 0.2 0.1 0 -0 0.2 -0.2 0.2 0 -0.2 0 0.2 -0.3 0 -0.1 0.1 -0 -0.1 -0 -0.1 0.1 -0.1 0.3 0.2 0.1 0.1 0.3 -0.3 -0 0 0 0.2 -0.3 0.1 -0.2 0.1 0.2 0.2 0 -0.2 -0.3 0.2 0.2 -0.3 0.1 0.2 0.6 -0.1 0.2 -0.2 0.2 0.1 -0.2 -0.3 -0.2 -0.3 0.1 0 0 -0.1 -0.3 -0.2 -0.3 0.1 0.4 -0.1 0.1 0 -0.1 -0.1 0.1 0.1 0.4 -0.1 -0.4 -0.2 -0.1 -0
-0.2 0.1 -0.2 0.2 -0 0.1 0.1 0.1 -0.3 -0.1 0.3 0 0.1 -0.2 -0.4 0.2 0.4 -0.2 -0.1 -0.1 -0.4 0.2 -0 -0.3 0.1 -0.1 -0.2 -0.2 -0 -0.3 -0.2 0.1 -0.1 0.1 -0.2 -0.2 -0.2 0.2 -0.1 0.1 0.3 -0.1 -0 -0 -0.1 -0.2 -0.5 -0 0 0.1 -0.1 -0.2 0.2 0.1 0.2 -0.1 0.2 -0.2 0.2 -0.2 0 -0.2 0.5 -0.3 0.3 -0.2 0.1 -0.1 -0 -0.6 -0.1 -0.1 -0.2 0.2 -0.1 -0.1 -0.1 -0 0 -0.1 0.1 -0.1 0.4 -0 0.3 -0 -0.3 -0.1 0.3 0.2 0.2 -0.2 -0.2 0.1 -0 -0.2 0.1 0.4 -0 0
