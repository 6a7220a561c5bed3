0.5 -0.1 0.1 0 0.2 -0.3 -0.1 -0.2 -0.2 -0.2 -0.1 -0.1 -0.2 0.1 -0.1 -0.6 0.2 -0.1 -0.1 0.1 0 0 -0.2 0 -0.3 0.3 -0.3 0 0 0 0 0.1 -0.7 0 -0.1 -0.1 0.3 -0.2 0 -0.4 0 -0.4 -0.3 0.4 0.1 0 0 -0.3 -0.2 0.1 -0.5 0 -0.4 0 -0.3 0.3 0.2 -0.1 -0.4 -0.2 0 -0.2 0 0.2 0 -0.1 0.1 -0.1 0.1 -0.1 0.3 -0.1 -0.2 0 -0.2 -0.2 -0.1 0.1 -0.5 0 -0.1 -0.1 0.1 -0.3 0.1 -0.1 0 -0.1 -0.1 -0.1 0.1 0.4 0.2 0.2 0.1 -0.1 0.1 0.4 -0.3 0.1
0.2 0 0.1 0.3 0.4 0.2 0.3 0.1 0.2 0 0 -0.1 0.1 0.3 0 0 0.1 0 0.2 0 -0.2 -0.2 0.1 0.1 0.2 0 0 -0.3 0.3 -0.2 0.2 -0.2 -0.1 0 -0.1 -0.1 0.2 0.1 0.1 -0.1 -0.2 -0.1 -0.1 0 0.1 0 -0.2 -0.1 0.3 0 0 0.1 0.1 0 0.2 0.2 -0.6 0 0.6 -0.3 0 0.2 0 0.3 -0.3 -0.3 0 -0.1 -0.2 0.1 0.1 0 -0.1 0.1 0 -0.1 0.1 0.1 0 0.1 -0.2 0 -0.1 0.3 0.1 0.4 0.3 -0.1 -0.2 0.1 -0.1 0 -0.2 0.1 0 0.1 0.1 -0.2 -0.4 -0.1
-0.1 -0.1 0.2 0 0.3 0 0.1 0.1 0.2 -0.3 0.2 0 -0.2 0.1 0.1 0.3 0.1 0.1 -0.3 0.3 0.3 0.2 0.1 0.2 -0.2 0.1 0 -0.2 0.1 0.1 0.3 0.2 -0.3 -0.4 0 0 -0.2 -0.3 0 -0.2 -0.1 0.2 0 -0.2 -0.2 0 0.3 -0.1 0.3 -0.2 0 0.1 -0.2 0 -0.3 0.1 0.2 -0.1 0 -0.1 -0.4 0.5 0.1 0.2 0.1 0 0.5 -0.4 -0.1 -0.1 0 0.1 -0.1 -0.3 -0.2 0.1 0.2 0.2 0.3 -0.1 0.2 0.1 0 -0.2 0.2 -0.1 -0.1 -0.2 0.3 0 -0.1 0 0 0 -0.3 -0.2 0.1 0.2 -0.2 0
-0.1 -0.5 -0.1 -0.2 0.2 0 0 -0.3 0 -0.4 0 0.3 -0.2 0.2 0.3 0 0.2 0 -0.1 -0.4 -0.2 -0.3 0.5 0.1 0 -0.3 0.3 -0.2 0.3 0.2 0 -0.1 0 -0.3 0.1 0.3 0.2 0.2 -0.1 0.1 -0.2 -0.1 0.1 0.5 0 0 -0.4 0 -0.2 -0.3 -0.3 0 -0.1 0.1 0 0 0.3 0.2 0.2 0.3 0 -0.2 -0.2 -0.3 0.1 -0.1 0.1 0.2 -0.2 0 0.3 0 0.2 0 -0.2 0 -0.4 0.1 -0.1 0.3 -0.2 0 0.1 0 0.1 -0.2 -0.2 -0.3 -0.1 -0.2 0 -0.1 -0.1 -0.1 -0.4 -0.1 0.1 -0.3 -0.1 0.1
-0.1 0 -0.1 0.5 0.3 0.2 -0.1 0.1 0 0.1 -0.1 0 -0.2 0.1 0.4 -0.3 -0.3 0.1 0.2 -0.1 0.1 0.1 0.1 0.3 -0.1 0.1 0 -0.1 0.1 -0.3 -0.3 0.2 -0.2 0.3 0.2 -0.1 -0.2 -0.5 0 -0.3 0.3 -0.3 0 -0.6 -0.1 0.3 -0.1 -0.2 -0.1 0.1 0.2 0 -0.4 0.1 0.2 0.5 0 0 -0.1 0.2 0.4 -0.2 0 -0.2 -0.1 0 0.1 -0.2 -0.1 0.3 0.1 0.1 0.1 0 0.1 0.1 0 0.2 0 0.2 0 0.1 -0.1 -0.1 -0.2 0.2 0.1 0 0.1 -0.2 0 -0.1 -0.4 -0.1 -0.2 0.3 -0.2 -0.1 0.2 0
-0.3 0 -0.2 0.3 -0.2 -0.2 -0.6 -0.1 0.4 0 -0.2 0.1 -0.1 0 0.5 0.4 0.3 0.3 -0.2 -0.4 0.2 0.1 0 0 0.1 0.1 0.1 0.1 0 -0.1 0.3 -0.1 0.4 0.1 0 0.2 -0.1 0 -0.1 0 0.1 0.4 0.1 -0.2 -0.2 -0.4 0.1 0.2 0.1 0.1 0.1 0.1 0.1 0 -0.2 0.2 0.3 -0.3 0 -0.2 0.1 -0.1 0.3 0.2 -0.1 -0.1 -0.1 0.1 -0.2 0.1 -0.3 0.2 0.1 -0.2 -0.2 0 0.1 -0.6 0 0.3 -0.1 -0.3 0.2 0 0 0.1 -0.3 -0.1 -0.2 -0.2 -0.1 -0.2 0.3 0.1 0.2 -0.3 0 0 0 0.1
-0.2 -0.2 0.2 0.5 0.4 -0.1 -0.2 0 0.1 0.4 0 -0.2 0.2 -0.1 -0.2 0.1 0 -0.2 -0.1 -0.1 0 -0.2 0.1 -0.1 -0.1 0.2 -0.2 0.2 0.1 -0.1 0 -0.3 0 -0.2 -0.2 0.1 -0.2 0 0.1 0.2 0.1 0.2 -0.2 -0.1 0.1 0.2 0.1 -0.1 -0.2 -0.2 0.2 -0.2 0 0.1 0.1 -0.1 0.4 0 0.1 0.2 -0.1 0.1 0 -0.2 -0.2 0.1 0 0 -0.1 -0.1 0.2 0.2 -0.1 0.1 -0.4 -0.2 -0.1 -0.2 0.1 -0.4 0.1 0.1 0.4 -0.1 0.1 0.3 0.2 -0.2 -0.1 -0.2 0 0.1 0.3 0.1 0.2 0.2 -0.2 0.1 0.2 0
-0.2 0 0 0.1 -0.4 -0.1 0.4 0.3 0 -0.1 -0.1 -0.2 -0.1 0 -0.2 0 0.1 -0.3 -0.1 -0.3 0 0 -0.1 0 0.1 0.1 -0.3 -0.1 -0.3 -0.4 0.2 0.2 0.3 0.2 -0.1 0 -0.1 0.3 -0.5 0.1 -0.1 0.1 0.2 -0.1 0.3 0.2 -0.3 0.4 -0.2 -0.3 0.2 -0.1 0 0 -0.2 0.3 0.3 0 0.3 0 0.1 -0.1 -0.3 -0.1 -0.2 0.1 0 -0.1 0.3 0.1 0.4 -0.1 -0.1 -0.1 0 0 0 0.4 0.2 -0.1 0.1 -0.1 -0.1 0 0 0.1 0.2 0 -0.2 0 0 -0.1 -0.2 0 -0.4 0.3 0.1 0.2 -0.2 0
565.2 561.8 558.6 555.7 552.3 549.9 546.7 543.3 540.7 537.7 534.6 531.6 528.7 525.5 522.7 519.4 516.3 513.4 510.3 507.6 504.5 501.7 498.8 496.2 493.3 490 487.2 484.4 481.5 479.2 476.3 473.2 470.3 467.7 465.1 462.8 459.6 457.5 454.3 452.1 449.3 446.9 444.1 442.2 439.7 437.1 434.5 432.6 430.3 427.7 425.9 423.6 421.2 419.1 416.7 415.3 413.3 411.1 408.9 407 405.3 403.3 401.7 399.7 398.3 396.6 394.6 392.9 390.9 389.9 388.4 386.7 385.6 383.8 382.3 381.4 380 378.2 377.2 375.9 374.9 373.8 372.6 371.6 370.7 369.5 368.3 367.4 366.8 366.1 364.8 364.1 363 362.3 361.8 360.7 360.2 359.4 359 358.1
357.4 356.7 356.1 355.8 355.5 354.1 354.1 353.2 352.7 352.3 351.8 351.3 350.8 350.8 349.7 349.4 348.9 348.6 347.9 347.7 347.3 347.2 346.5 345.9 345.5 345.4 344.5 343.9 343.5 343 342.8 341.9 341.5 341.1 340.4 340.2 339.4 339 338.4 338 337.5 336.3 335.6 335 334.6 334 333.2 332.4 332 331.1 330.2 329.5 328.2 327.9 327.2 326 324.9 324.4 323.1 322.2 321.3 320.2 319.3 317.8 316.6 316.1 315 313.8 312.5 311.5 310.3 308.8 307.9 306.4 305.8 304.1 302.8 301.7 300.3 299 297.3 296.1 294.9 293.4 292 290.4 289.2 288 286 284.5 283.1 281.6 280.7 279.3 277.6 276 274.8 273.3 271.1 270.1
269.1 267 265.5 264.1 263 261.2 259.9 258.6 256.9 255.5 253.8 252.4 251.5 249.6 248.7 247.4 246.1 244.4 243 241.9 240.8 239.4 238.2 236.8 235.8 234.1 233.1 232.5 231.2 230.1 228.6 227.7 226.8 225.9 225.2 223.9 223.2 222.1 221.4 220.7 219.9 219.2 218.1 217.8 217 216.1 215.9 215 214.5 214.1 213.8 213 212.9 212.3 211.7 211.6 211.2 210.7 210.6 210.6 210.2 209.9 210 209.4 209.7 209.8 209.2 209.2 209.2 209.4 209.3 209.5 209.4 209.8 210 210.1 210 210.5 210.2 210.6 211 211.5 211.4 211.9 212.4 212.7 213 212.8 213.3 213.7 214.1 214.4 214.6 215 215.1 215.9 216.1 216.3 217.1 217.2
217.4 218 218.3 218.7 218.9 219.4 219.6 220.1 220.3 220.3 220.6 221.2 221.5 221.3 221.9 222 222.3 222.3 222.4 222.6 222.7 222.9 223.1 223.2 223.6 223.1 223.3 223.4 223.4 223.1 222.9 223.2 223.1 223 222.8 222.2 222.5 222.1 222.3 221.5 220.8 220.9 220.6 220.3 219.9 219.3 218.6 218.4 217.9 217.3 216.9 216.3 215.4 215 214.4 213.8 213.6 212.5 211.9 210.7 210.6 209.5 208.9 207.8 207.2 206.5 205.5 204.7 203.6 202.7 202 201 200.2 199.1 198.2 197.5 196.6 195.3 194.3 193.5 192.7 191.6 190.7 189.5 188.4 187.2 186.7 185.6 184.5 183.7 182.5 181.9 181 180 178.8 178.2 177.2 176.4 174.9 174.5
173.7 172.5 171.9 170.9 170.4 169.3 168.5 167.5 167.4 166.1 165.4 164.8 164.3 163.7 163.1 162.7 162.1 161 160.8 160.3 160 159.4 159.2 158.6 158.6 157.7 157.8 157.5 156.9 156.5 156.5 156.5 156.6 155.9 156 155.7 156.1 156 155.9 156.1 156.1 156.4 156.2 156.3 156.6 156.7 157.2 157.1 157.4 157.6 157.9 158 158.8 159.2 159.6 159.8 160.5 161 161.3 161.9 162.2 162.9 163.4 163.6 164.3 164.8 165.6 165.6 166.8 167.3 167.9 168.6 168.9 169.8 170.3 170.9 172 172.3 173.2 173.6 174.2 174.8 175.2 176.1 176.8 177.7 178.1 178.7 179 179.6 180.4 181 181.2 182.2 182.4 183.1 183.4 184.1 184.6 185.1
185.1 185.7 186.5 186.5 186.9 187.2 187.4 188.1 188.3 188.1 188.6 189 188.9 189 189.3 189.3 189 189.1 189.6 189.2 589.3* 589.1* 589.5* 588.8* 188.9* 188.7* 188.5* 188.1* 188 187.8 187.6 186.9 186.9 186.4 186.2 185.7 185.3 184.8 184.5 183.9 183.1 182.4 182 181.8 180.8 180.3 180.2 179.1 178.5 177.9 177.3 176.3 175.7 174.6 174.3 173.6 172.3 172.1 171.5 169.8 169.4 168.9 168 166.9 166 165.3 164.6 163.5 162.5 162 161 160.6 159.3 158.7 157.8 156.7 156.1 155 154.7 153.6 152.8 152 151.8 150.9 149.9 149.3 148.8 148.1 147.3 146.3 146.4 145.4 145.1 144 143.9 143.5 142.9 142 141.7 141.6
140.7 140.6 140.1 139.5 139.7 139.4 139 138.7 138.7 137.9 138.1 138.3 138 138 137.7 137.8 137.4 137.8 137.8 137.7 137.9 138.1 138.2 138.5 138.8 138.4 139.1 139.6 139.4 139.9 140.8 140.6 141.3 141.5 141.6 142.3 142.5 143.3 144 144.5 145 145.4 146.2 146.9 147.4 148.1 148.6 149.3 149.6 150.8 150.9 151.7 152.4 153.1 154.2 154.6 155.3 156 156.8 157.8 158.5 158.9 160 160.5 161.2 162.1 162.6 163.3 164 164.4 165 165.8 166.4 167.1 167.8 168.7 169.1 169.9 170.4 170.7 171.4 171.7 172.1 173 173.4 173.9 174.5 174.5 175.1 175.1 175.7 176.3 176.2 176.6 177 177.6 177.7 177.7 178 178
178.1 178.1 178.4 178.3 178.5 178.2 178.4 178.1 178.3 178.2 177.7 178.1 177.5 177.1 176.8 176.8 176.5 176 175.6 175.3 174.8 174.5 174 173.8 172.7 173.1 172.1 171.7 170.9 170.8 169.9 169.3 168.5 168.2 167.5 166.6 166.4 165.2 164.9 164 162.9 162.4 161.8 160.9 160.2 159.4 158.7 157.7 157.5 156.4 155.8 154.7 154 153 152.4 151.9 150.9 149.9 149.2 148.6 147.7 147.4 146.3 145.6 145 144.5 143.2 142.6 142 141.1 140.8 140.2 139.8 139.2 138.6 138 137.3 137.4 136.7 135.9 135.3 135.2 134.9 134.4 134.1 133.8 133.4 132.8 132.6 132.2 132.5 132 132 132.2 131.6 131.6 131.4 131.2 131.8 131.6
131.6 131.9 131.8 132.1 132.3 132.1 132.5 132.7 133.1 133.6 133.2 134 134.1 134.5 134.9 135.1 135.3 136 136.3 137.2 137.5 137.8 138.4 139.2 139.2 140.1 140.7 141.1 142 142.4 143.3 143.8 144.2 145 145.9 146.2 146.9 147.7 148.5 149.2 149.6 150.2 151.2 151.8 152.6 153 153.9 154.4 155.7 155.6 156.5 157.3 157.7 158.6 159.2 159.7 160.5 161.5 161.9 162.7 163.3 163.6 164.1 164.3 164.8 165.8 166.2 166.7 167 167.5 167.8 168.6 168.8 168.8 169.4 170 169.9 170.2 170.4 170.7 171.1 171.2 171.4 171.4 171.8 172 171.6 171.9 171.9 171.9 171.8 171.8 171.6 171.4 171.3 171.4 171 170.5 170.6 170.3
170.3 170 169.3 169.4 168.9 168.7 167.9 167.7 167.3 167 166 165.7 165.3 164.7 164 163.5 163 162.8 161.8 161.4 160.5 160 159.3 158.6 157.7 157.3 157.1 155.9 154.9 154.9 153.9 153.1 152 151.6 150.9 150.1 149.3 148.9 147.8 147.5 146.6 145.8 144.9 144.6 143.9 142.9 142.8 141.8 140.9 140.8 139.7 139.1 138.4 137.9 137.5 136.7 136.5 135.7 135.4 134.5 134.3 133.9 133.6 133 132.7 132.4 131.8 131.8 131.4 130.9 130.5 130.8 130.5 130.2 130.2 130.1 129.7 129.7 129.6 129.5 129.4 129.3 129.6 129.5 129.9 129.7 129.8 129.7 130 130.3 130.4 130.6 130.4 131.1 131.6 132.2 132 132.7 132.7 133.6
133.8 134.2 134.8 135.1 135.6 136.4 136.5 137.1 138 138.6 138.9 139.5 140.3 141.2 141.8 142.1 142.7 143.4 143.8 144.9 145.4 146.4 146.7 147.7 148.2 148.9 150 150.2 151.1 151.9 152.9 153.3 153.8 154.7 155.6 156.1 156.8 157.7 157.8 158.8 159.1 160.1 160.6 161.2 161.7 162.3 162.2 163.1 164.3 164.4 164.8 165.5 166 166.3 166.9 167.2 167.3 167.8 168.3 168.3 168.8 168.9 169.2 169.2 169.7 169.8 170.3 170.1 170.7 170.6 170.3 170.9 170.5 170.6 170.2 170.4 170.2 170 169.9 170.2 169.7 169.6 169.2 169 168.7 168.5 168.2 168 167.5 167.1 166.6 166.4 166 165.4 164.6 164.4 163.5 163.7 162.9 162.6
161.7 161.3 160.9 160.1 159.1 158.4 157.9 157.4 156.5 155.7 155.2 154.6 153.6 153.2 152.7 151.6 151.2 150.4 149.8 149.1 148.1 147.7 147.3 146.2 145.2 144.7 144.4 143.3 142.7 141.8 141.1 140.7 140.1 139.3 138.9 138.1 137.2 137 136.6 136.4 135.1 134.9 134.4 134 133.4 133.3 132.8 132 131.6 131.4 130.7 130.7 130.5 130 129.8 129.5 129.4 129.3 128.8 129.1 128.6 128.7 128.7 128.4 128.5 128.3 128.8 128.6 128.4 128.9 128.8 129.4 129.2 129.6 129.5 129.9 130.2 130.7 131.1 131.2 131.5 131.7 132.2 132.7 133.4 134 134.1 134.5 135 135.9 136.6 137 137.8 138.1 138.6 139.4 139.8 140.6 141.2 141.7
142.7 143.5 144.4 144.8 145.8 146.2 147.3 147.6 148.5 149 150.4 150.7 151.7 152.2 153 153.9 154.2 155.3 155.8 156.4 157.6 158 159 159.4 160 160.6 161.4 161.9 162.8 163.2 164.1 164.4 165 165.4 166.5 166.2 167.2 167.7 168.2 168.8 169.1 168.9 169.6 169.7 170.2 170.5 171 171.2 171.2 171.3 171.7 171.8 171.8 172.2 172.3 172 172.4 171.9 172 171.7 172 172.2 171.5 171.5 171.2 171.2 171.2 170.4 170.6 170.5 169.8 169.5 169.2 168.3 168.1 168 167.4 167.1 166.3 165.9 165.3 164.6 164.4 164.1 162.9 162.6 162 161.5 160.5 159.6 159.3 158.4 157.6 157.1 156.4 155.8 155 153.9 153.1 152.9
152.3 151.4 150.3 150 148.9 148.6 147.6 147 145.9 145.5 144.2 144.2 142.9 142.5 142 141.3 140.4 139.5 139.4 138.4 137.6 137.5 137.2 136 135.7 135.1 134.5 134 133.4 132.5 132.3 131.9 131.4 131.2 130.8 130.6 130.6 129.7 129.7 129.7 129.1 128.5 128.7 128.8 128.5 128 128.3 128.1 128 128.3 127.6 128.5 128.6 128.2 128.2 128.3 128.8 128.8 128.7 129 129.8 130.1 130 130.9 130.8 131.3 131.5 132.3 132.5 133 133.6 133.8 134.8 135.1 135.5 135.9 136.8 137.4 137.9 138.3 139.5 139.9 140.7 141.3 141.8 142.4 143 144.2 144.7 145.7 146.4 147 147.6 148.5 149.4 149.8 150.7 151.6 151.8 152.9
153.5 154.3 155.1 155.6 156.4 157.4 157.9 158.5 159.1 159.8 160.6 161 161.6 162.2 162.8 163.5 164 164.5 165.5 165.4 166.1 166.7 167 167.5 167.6 168.3 168.8 168.8 169.4 169.8 169.9 170.2 170.1 170.8 171.2 171.2 171.4 170.6 171.1 171.2 171.4 171.3 171 171.3 170.9 171.1 171.2 171.3 170.9 170.7 170 169.9 170 169.7 169.3 168.8 168.5 168.3 168.2 167.4 166.5 167 166.2 165.4 165.3 164.7 163.9 163.3 163 162.2 161.9 160.9 160.2 159.4 159 158.8 157.2 157.1 156.1 155.4 155.3 153.8 153.3 152.2 151.8 151.3 150.5 150 149.2 148.2 147.5 146.9 146 144.9 144.5 144 143.2 142.1 141.6 141.2
140.3 139.9 138.9 138.1 137.6 137.7 136.5 135.9 135.5 134.8 133.9 133.7 133.5 132.5 132.1 131.9 131.6 131 131.1 130.3 129.8 129.7 129.5 129.1 128.8 129.1 128.8 128.4 128.1 128.2 128.1 127.9 127.6 128 127.9 127.5 128 128.1 128.1 128.1 128.2 128.3 128.6 129.1 129.3 129.2 129.8 130.3 130.7 130.8 130.9 131.4 131.8 132.2 132.6 133.4 133.9 134.2 135.3 135.4 136.2 137 137.2 138.3 138.6 139.5 140 140.3 141 141.6 142.4 143.1 144 144.3 145.1 146.1 146.8 147.8 148.3 149 150 150.3 151.4 152.3 153 153.4 154.7 155.1 155.9 156.7 157.5 157.7 158.6 159.2 159.9 160.7 161.4 161.8 162.6 163.3
163.7 163.9 164.3 165.2 165.8 166.3 166.8 167.2 167.9 168.1 168.4 168.8 169.3 169.4 169.8 170.1 170.2 170.3 170.6 170.8 171 171.2 171.5 171.4 571.3* 571.9* 571.6* 571.2* 171.6* 171.2* 171.3* 171.2* 171.2 170.7 170.9 170.8 170.1 170.3 169.9 169.6 169.5 168.7 168.4 168.1 167.8 167.2 166.8 166.2 165.8 165.2 164.8 164 163.5 162.7 162.3 161.8 161 160.5 160.1 159.2 158.4 157.8 156.7 156.6 156 154.7 154.8 153.3 153 152.1 151.6 150.8 150 149.3 148.4 147.7 146.6 146.5 145.3 144.7 143.9 143 142.3 141.6 141 140.1 139.7 139.1 138.5 137.6 137.1 136.8 136.1 135.3 134.7 134.4 133.3 133.3 132.5 132.1
131.7 131.5 130.6 130.6 130.5 129.6 129.6 129.6 128.9 128.8 128.3 128.2 127.6 127.8 128.1 128 127.4 127.6 127.4 127.4 127.3 127.8 127.5 128 127.8 128.3 128.1 128.1 128.4 128.8 129.2 129.5 129.4 130.3 130.4 130.8 131 131.8 132 132.2 132.9 133.5 133.9 134.4 135.1 135.3 136.4 136.7 137.1 138.1 139 139.6 139.7 140.5 141.5 142.1 142.9 143.6 143.9 145.2 145.4 146.4 146.9 148 148.9 149.5 150 150.8 151.6 152.3 153.2 153.6 154.6 155 156.1 156.8 157.4 158.3 159 159.4 160.1 160.4 161.1 162.1 162.1 163.4 163.8 164.1 164.8 165.1 166 166.1 167 167.1 167.4 168.2 168.5 168.8 169.3 169.3
169.3 169.9 170.2 170.4 170.4 170.8 170.6 171.1 171.2 171.3 171.4 170.9 171.2 171.2 171.1 171 171 171 170.9 170.5 170.3 170.2 169.5 169.7 169.1 169.1 168.7 168.3 168.1 167.7 167.1 166.4 165.9 165.5 165 164.4 163.8 163.7 162.5 162.8 161.7 161.1 160 159.8 159.2 158.6 157.4 156.9 156.7 155.7 155.2 154.4 153.8 152.7 152.2 151.3 150.1 149.9 148.9 148.4 147.6 146.5 146.4 145.3 144.7 143.5 143.2 142.5 141.9 140.8 140.7 139.4 139.2 138.5 137.9 136.9 136.6 135.5 135.5 134.8 134.3 133.7 132.8 132.9 132.2 131.9 130.8 131.1 130.4 129.9 129.8 129.5 129.5 129.2 128.5 128.4 128.2 127.9 127.5 127.4
127.1 127.2 127.4 127.5 126.7 126.9 127.1 127.3 127.4 127.8 127.6 127.6 128.1 127.7 128.2 128.6 128.9 129 129.6 129.7 129.8 130.4 130.9 131.2 131.8 132.1 132.7 133.1 133 133.8 134.6 134.8 135.6 135.9 136.8 137 138.1 138.2 138.9 139.4 140.9 141.1 141.5 142.4 143.1 143.9 144.3 145.1 146 146.5 147.5 148.4 148.8 149.4 150 149.9 151.3 151.7 152.4 153.1 154.1 154.5 155.6 155.9 156.4 157.3 157.6 158.2 158.9 159.8 159.8 160.9 161.2 161.7 161.9 162.7 163.3 163.6 164.1 164.5 164.8 165.1 165.6 166.1 166.3 166.1 166.5 166.9 167.3 167.1 167.6 167.5 168.1 168.2 168.1 168.3 168 167.9 168.1 168.1
168 168 167.6 167.7 167.7 167.5 167.1 167 166.9 166.4 166.2 165.9 165.8 165.3 165.1 164.5 164.2 163.6 163.1 162.5 162.4 162 161.5 160.8 160.3 159.7 158.9 158.5 157.9 157.4 156.6 156.6 155.6 154.7 154.3 153.5 152.9 152 151.6 150.7 150 149.4 148.6 148.2 147.2 146.8 145.9 145 144.6 143.9 143.2 142.4 141.6 141.3 140.7 139.8 139.2 138.3 138 137.1 136.8 136.4 135.5 134.9 134.3 133.8 133.3 133.1 132.3 132.1 131.7 131.1 130.7 130.3 129.8 129.9 128.9 128.9 128.9 128.2 128.5 127.8 127.8 127.8 127.7 127.3 127.4 126.9 127.2 126.8 126.9 126.8 126.9 127.1 127.3 127.4 127.6 127.7 127.6 128.2
128.1 128.2 128.2 128.6 129 129.4 129.4 130.1 130.4 130.9 131.3 131.7 132.3 132.8 133 133.7 134.2 135.2 135.4 135.9 136.4 136.8 137.9 137.9 138.6 139.5 139.9 141 141.7 142 142.5 143.8 144.5 144.8 145.6 146.1 146.8 147.5 147.9 149.2 149.7 150.4 151.1 151.8 152.4 153.5 153.5 154.2 155.1 155.3 156.4 156.8 157 158 158.5 159.6 159.6 160.5 160.8 161.4 161.7 162.6 162.9 163 163.9 164.2 164.3 164.6 165.2 165.6 165.7 166.1 166.6 166.3 167.2 167.2 167 167.5 167.1 167.7 168.1 168.1 168 167.7 168.2 167.8 167.7 167.5 167.5 167.2 167.4 167 166.8 166.8 166.8 166.3 165.9 165.6 165.5 164.7
164.7 164 163.8 163.7 163 162.8 162.2 161.4 161.3 160.3 159.9 159.5 158.9 158.6 158.1 157.4 156.6 156 155.4 154.8 153.9 153.6 152.6 152.1 151.1 150.7 149.8 149.2 148 147.7 147 146.7 145.5 145.2 144.1 144 143.4 142.4 141.7 141 140.3 139.5 139.3 138.8 138 136.8 136.5 136.1 135.5 134.9 133.8 133.8 133.1 133 132.6 132.1 131.3 131.1 130.7 129.9 129.5 129.3 129.3 129 128.2 128.1 127.8 127.9 127.7 127.4 126.9 127 126.6 126.8 126.1 126.5 126.8 126.9 126.6 126.4 126.8 127 126.9 126.9 127.1 127.8 127.6 128 128.1 128.5 128.8 128.6 129.4 129.6 130.6 130.9 131.3 131.3 132 132.4
132.9 133.7 134 134.5 135.4 135.6 136.3 136.6 137.6 138.4 138.8 139.5 140.3 140.9 141.7 141.9 142.9 143.9 144.3 145.1 145.8 146.8 147.3 148.4 148.7 149.5 150.5 151.2 151.3 152.4 153.1 153.5 154.5 155.5 155.6 156.6 157.2 158.5 159.1 159 159.7 160.5 160.7 161.7 162.1 162.6 163.3 164.2 164.1 164.7 164.8 165.4 166.1 166.4 166.8 167.1 167.3 167.6 168.2 168.4 168.3 169 169.2 169.2 169.3 169.8 169.3 169.8 169.9 169.5 169.6 169.8 169.6 169.4 169.5 169.3 169.3 169 169 168.6 168.5 168.3 168.1 167.5 167.2 166.9 166.9 166.4 165.7 165.4 165 164.5 164.3 163.2 163.4 162.8 162.1 161.3 160.4 160.3
159.9 159.1 158.6 157.7 157.2 156.4 155.6 154.7 154.1 153.7 153 152.2 151.4 150.8 150.1 149.3 148.4 147.8 147 146.2 145.6 144.6 144.1 143.1 142.5 142.3 141.7 140.7 139.9 138.8 138.6 138.1 137.3 136.6 136.2 135.4 135 134.3 133.7 133.6 133 132.4 131.5 131.4 130.9 130.5 130.2 129.3 129.3 128.9 128.6 128.3 127.9 127.9 127.3 127.7 127.2 127 126.5 126.3 126.2 126.5 126.5 126.5 126.4 126.4 126 126.4 126.7 126.7 127.1 127.1 127.5 127.7 127.1 127.9 128.5 128.8 128.9 129.3 129.8 130.3 130.7 130.7 131.2 131.6 132.2 132.9 133.4 133.9 134.4 135.4 135.7 136 136.8 137.3 137.9 138.5 138.8 139.7
140.6 141 141.8 142.4 143 144.1 144.8 145.2 146.3 147.3 147.7 148.4 148.8 149.9 150.7 150.9 151.9 152.9 153.3 153.5 154.8 155.4 156.1 156.7 157.5 158.1 159.1 159.3 159.9 160.4 160.8 161.6 162.1 162.2 163.6 163.7 164.3 164.6 165 165.5 166.1 166.3 166.4 167 167.3 167.3 167.8 168 168.1 168.4 168.5 168.5 168.7 168.7 169.6 169.3 169.1 168.8 169.3 169.3 168.7 168.8 169.1 168.8 168.8 168.2 168 167.8 167.4 167.1 167 167.2 166.4 166.1 165.2 165.3 164.8 164.2 163.6 163.7 163.1 162.3 161.7 161.3 160.6 159.8 159.4 159.3 158.1 157.8 157.1 156.2 156 155.6 154.6 153.8 153.3 152.6 151.1 151.1
150.3 149.6 149 148.1 147.4 146.5 145.8 145.2 144.4 144.1 143.3 142.4 141.8 140.9 140 139.6 138.9 138.4 137.7 137 136.4 136 135.3 134.6 134.3 133.2 132.5 132.4 132.1 131.2 130.8 130.8 130 129.9 129.3 129 128.7 127.9 128.1 127.5 127.3 126.9 126.9 127 126.9 126.7 126.3 126.2 126.1 125.8 126.6 126.3 126.3 126.1 126.2 126.3 126.5 126.3 126.8 127 126.9 127.6 127.5 128.2 128.2 128.5 128.8 129.2 129.8 129.9 130.7 130.9 131.3 132.1 132.1 133.1 133.5 134.1 134.6 135.1 135.9 136.6 136.9 137.7 138.5 138.9 139.8 140.3 141.4 141.8 142.4 143.2 143.6 144.3 145.1 146.2 146.9 147.5 147.8 148.5
149.6 150.7 151.4 152 152.2 153.2 153.6 154.6 155.6 156.2 156.4 157.3 158 158.4 159.4 159.6 160.4 161.1 161.5 161.7 162.6 163.3 163.5 163.7 164.6 165 165.3 165.9 166.4 166.9 166.8 167.2 167.5 167.8 168.3 168.3 168.4 169.1 168.4 168.8 169.3 169 569.7* 569.3* 569.6* 569.5* 169.1* 169.3* 169.8* 169.1* 168.9* 168.5 168.9 168.5 168.1 168 167.8 167.4 167.4 166.3 166.4 166.1 165.6 165.3 165 164.3 164 163.7 162.6 162.3 161.9 161.7 160.9 159.8 159.7 158.4 158.2 157.9 156.8 156.3 155.5 154.6 154.2 153.7 152.6 152.2 151.4 150.3 149.9 149.4 148.5 148.2 147.1 146.3 145.4 145 144.3 143.6 142.6 141.8
141.2 140.9 140 139.2 138.5 137.5 137.2 136 136 135.5 135 134.1 133.5 132.8 132.5 132 131.6 131.1 130.6 130.1 129.6 129.4 128.7 128.3 128.3 127.6 127.6 127.2 126.6 127 126.3 126.6 126.1 126.1 126.1 125.9 125.7 125.6 125.8 125.8 125.7 125.8 126 126 126 126.4 126.5 126.9 126.9 127 127.3 127.9 127.9 128.2 128.6 128.7 129.7 129.9 130.1 130.9 131.4 131.9 132.4 133 133.4 134 134.4 134.8 135.7 136.5 136.8 137.9 138.5 139.1 139.7 140.2 141 141.9 142.4 142.9 144 144.6 145.1 146 146.7 147.3 148 148.7 149.7 150.4 150.8 151.8 152.2 152.9 153.7 154.6 154.8 155.6 156.6 157
157.7 158.2 159 159.6 160.2 160.6 161.3 161.5 162.7 163.2 163.6 163.9 164.1 164.5 165.5 165.7 165.9 166.6 166.8 167.2 167.4 167.5 167.7 168.1 168.2 168.5 168.4 168.9 168.5 168.9 168.9 169 168.4 169 169.2 168.7 168.7 168.5 168.7 168.4 168.4 168 167.6 167.6 167.5 167 167 166.5 165.9 165.6 165.2 164.8 164.4 164 163.3 163 162.8 162 160.8 161.1 160.3 159.9 159.1 158.2 157.7 156.9 156.4 155.7 155.4 154.1 153.7 153.2 152.3 151.5 150.8 150.1 149.7 148.6 148.2 147.1 146.3 145.7 145.3 144.2 143.4 143.1 142.3 141.4 141.1 140.4 139.5 139.2 138.5 137.6 136.9 136.3 135.7 135.2 134.6 134.1
133.5 132.5 132.3 132.1 131.4 130.7 130.5 129.8 129.5 129 128.9 128.7 128.1 128 127.2 126.6 126.7 126.4 126.3 126.1 125.9 126 125.8 125.4 125.7 125.6 125.6 125.7 125.6 125.6 126 125.7 125.9 126.3 126.3 126.4 126.7 126.9 126.7 127.1 127.6 127.9 128.1 128.2 128.9 129.3 129.6 130.1 130.6 131 131.4 132 132.6 133 133.5 133.8 134.6 135.4 135.9 136.7 136.9 137.6 138.5 139.2 139.7 140.4 140.7 141.8 142.1 143 143.7 144.3 144.7 145.4 146.3 147.1 147.6 148.2 148.8 149.5 150.2 151.2 151.8 152.4 152.8 153.6 153.7 154.9 155.5 155.7 156.6 156.8 157.5 158.2 158.6 159.4 159.9 160.3 160.3 161.1
161.9 162 162.2 162.5 162.9 163.7 163.8 164.5 164.4 164.7 164.6 165.5 165.2 165.6 165.9 165.8 166 165.7 166 166 166.1 166.1 165.9 165.8 165.9 165.8 165.4 165.4 164.9 165.2 164.7 164.7 164.3 163.8 163.4 163.6 163.2 162.5 162.3 162 161.6 160.9 160.6 160.2 159.6 159.3 158.9 158.6 158.2 157 156.7 156.1 155.5 155 154.6 153.6 153.1 152.2 152 151.4 150.6 149.8 149.2 148.4 147.8 147.4 146.7 145.9 144.9 144.5 144.1 142.9 142.5 142.2 140.8 140.3 140 139.3 138.4 138.1 137.4 136.6 136.1 135.6 134.9 134.1 133.5 133.2 132.8 132.4 131.4 131 130.8 130.5 129.8 129.4 129.1 128.5 128.3 127.8
127.6 126.8 127.1 126.8 126.5 126.1 126.1 126.1 125.6 125.2 125.4 125.3 125.3 125.3 125.1 125 125.3 125.4 125.2 125.2 125.6 125.7 126.1 125.8 126.3 126.5 126.7 126.9 127.1 127.6 127.8 128.2 128.2 128.8 129.3 129.8 130 130.5 131.2 131.5 132.2 132.8 133.1 133.7 134.1 134.7 135.4 135.9 136.7 137.3 137.8 137.9 138.9 139.3 140 141 141.4 142.4 143 143.6 144.2 144.8 145.7 146.1 147.3 147.7 148.6 149 149.8 150.2 150.7 151.8 152.4 153.3 153.9 154.2 155.1 155.4 155.7 156.6 156.9 157.9 158.2 158.6 159 159.6 160.1 160.5 160.9 161.5 161.8 162 162.8 162.7 163.6 163.9 164.1 163.9 164.3 164.4
164.8 165.1 165.5 165.2 165.5 165.6 165.4 165.4 165.6 165.8 165.6 165.8 165.5 165.6 165.1 165 164.9 164.8 164.7 164.6 164.4 164 163.6 163.3 163.4 162.9 162.4 162 161.4 160.9 160.7 160.5 160.2 159.4 159.1 158.3 158 157.2 156.9 156.4 155.7 155.3 154.6 153.9 153.3 152.5 151.5 151.8 150.5 149.9 149.4 148.7 148 147.5 146.9 145.8 145.5 144.5 144.3 143.5 143 141.6 141.4 140.7 140.2 139.3 138.7 138.1 137.8 136.8 135.9 135.5 134.9 134.6 133.9 133.5 132.8 132.1 131.6 131 130.6 130.4 129.8 129.5 129.3 128.5 128.3 128.1 127.7 127.1 126.8 126.7 126.3 126.2 125.9 125.8 125.4 125.2 125.2 125.6
125.6 124.9 125 125.3 125 124.9 124.7 125.4 125.2 125.3 125.7 125.8 126.1 125.9 126.4 126.5 126.9 127.4 127 127.9 128 128.3 129 129.3 130.2 130.1 130.6 131.1 131.7 132.3 132.7 133.3 134 134.3 135.2 135.6 136.1 137 137.7 138.2 138.8 139.5 140.4 140.6 141.6 142.5 142.9 143.6 144.4 145 146.1 146.5 147 148.1 148.9 149.7 149.8 150.9 151.5 152 152.8 153.6 153.6 154.7 155.3 156.1 156.8 156.9 158.2 158.3 159 159.8 160.1 161 161.3 161.5 162.1 162.6 163.3 163.6 163.9 164.5 165 165.4 165.4 165.2 165.9 166.3 166.7 167 166.7 167 167.5 167 167.5 167.8 167.5 167.6 167.6 167.8
167.3 167.5 167.4 167.1 167.2 166.6 166.8 166.6 166.3 166.3 165.9 165.6 165.2 164.9 164.6 164.2 163.7 163.6 163.1 162.4 162.1 162.1 161 160.4 160 159.4 158.6 158.4 157.6 157.5 156.6 155.9 154.9 154.1 153.8 153.1 152.5 151.8 151 150.8 150.3 149.5 148.3 147.7 147.1 146.6 145.7 144.7 144 143.7 143 142.5 141.7 140.8 140.2 139 138.8 138.1 137.7 136.7 135.8 135 135.1 134.5 133.5 133.3 132.7 132 131.4 130.9 130.7 130 129.7 129.4 128.5 128.2 128.1 127.7 127.3 126.6 126.7 126.1 126.1 125.6 125.8 125.4 125.5 124.8 124.8 124.7 124.8 124.9 124.9 124.5 124.6 124.6 124.7 125.2 125.1 125.2
124.9 125.3 125.8 125.9 126 126.3 126.8 126.8 127.3 127.7 128 128.6 128.7 129.3 130.1 130.2 130.5 131.2 131.7 132.3 132.8 133.7 134.2 134.3 135.4 135.4 136.1 136.9 137.8 138.5 138.7 139.7 140.3 141.1 141.8 142.3 143.2 143.8 144.7 145 145.7 146.5 147.4 148 149.2 149.3 149.9 150.9 151.4 152.3 152.6 152.9 154 154.3 155.3 155.7 156.5 157.1 157.8 158.3 158.3 159.4 160 159.9 160.9 161.4 161.6 162.2 162.4 162.8 163.4 163.5 164.5 164.6 165.2 165.2 165.3 165.8 165.5 166.4 166.1 166.7 166.6 166.6 166.7 166.8 167 167 167.2 166.8 167.2 166.7 166.6 166.5 166.2 166.1 165.5 165.5 165.7 165.4
164.7 164.7 164.6 164.5 163.7 163.4 163.2 162.5 162.3 161.9 161.2 160.5 160.1 160 159.1 158.4 157.9 157.2 157.1 156.7 155.7 154.8 154.6 153.8 152.9 152.3 151.9 151.4 150.8 149.9 149.1 148.8 147.5 146.9 146.3 145.7 145 144.2 143.4 142.7 141.9 141.6 140.8 139.7 139.5 138.7 137.9 137.5 137 136 135.4 134.7 134 134 132.9 132.2 131.9 131.4 131.1 130.4 130 129.7 128.9 128.4 127.9 127.8 127.6 127.2 126.6 126.8 126 125.9 125.6 125.3 125.3 124.9 125.2 124.8 124.9 124.8 124.3 124.3 124.7 124.6 124.7 124.5 124.4 124.9 125 125 125 125.3 125.6 125.7 125.9 126.2 126.6 126.9 126.8 127.3
128 128.6 128.9 129.3 129.8 130.4 130.2 131 131.6 132.1 132.9 133.3 134.1 134 134.7 135.8 136.4 136.9 137.4 138 139 139.6 140.1 141 141.8 142.4 143 144 144.4 145.2 146 146.9 147.5 148 148.6 149.3 150.3 151.3 151.1 151.6 153.1 153.4 154.1 154.6 155.5 156.1 156.3 157.3 157.8 158.5 158.8 159.7 160.2 160.6 161.1 161.8 162.2 162.7 163.1 163.2 163.6 164.6 164.4 164.8 165.1 165.3 165.7 165.9 165.8 166.2 166.5 166.9 166.8 166.6 167.1 166.9 567.4* 567.1* 567.1* 567.2* 167.1* 166.8* 167* 166.3* 166.6 166.6 166.2 165.6 166 165.5 165.3 165.3 164.8 164 164 163.8 163 162.7 162.5 162
161.4 161.1 160.3 160.1 159.4 158.7 158.2 157.7 156.8 156.1 156.1 154.7 154.5 154 153 152.3 152.1 151 150.6 150 148.8 148.3 147.9 146.6 146.5 145.4 144.7 144 143.4 142.5 142.2 141.2 140.5 139.9 139 138.6 137.9 137.5 136.3 135.9 135.1 134.6 134.3 133.7 132.6 132.4 131.8 131.2 130.8 130.4 129.8 129.5 128.8 128.3 128.2 127.5 127.3 126.6 126.7 126.1 125.8 126 125.3 125 125 124.7 124.7 124.7 124.4 124.1 124.5 124.2 124.4 124 124.3 124.2 124.4 124.4 124.4 124.5 124.6 124.8 125.8 125.6 125.7 126.1 126.2 126.8 126.9 127.3 128 127.5 128.5 129.2 129.7 130 130.3 130.8 131.2 131.5
132 133 133.8 134 134.8 135.6 136.2 136.5 136.7 137.3 138.1 139.4 139.9 140.2 141 142 142.7 143.1 144.1 144.8 145.4 146.1 147.1 147.7 148.1 148.9 149.8 150.4 151 151.6 152.3 153 153.8 154.2 154.7 155.7 156 156.9 157.1 158 158.3 159 159.7 160.3 160.7 161.1 161.4 162.2 162.9 163.1 163.2 163.4 163.8 164.2 165.1 165 164.8 165.4 165.6 166 165.8 165.8 166.5 166.7 166.9 166.8 166.5 166.8 166.9 166.6 166.4 166.8 166.6 166.4 166.6 166.6 165.8 165.4 166 165.2 164.9 164.6 164.3 163.9 163.6 163.2 162.7 162.6 162.1 161.4 161.2 160.7 160.4 159.8 159 159 157.7 157.6 156.9 156.6
155.5 154.8 154.4 153.6 153 152.5 151.6 150.6 150.5 149.5 149.2 148.4 147.7 147 146.6 145.4 144.7 144.1 143.5 143 142.1 141 140.3 139.7 139.2 138.6 137.9 137.4 136.9 135.7 135.3 134.6 134.2 133.4 133.1 132.2 131.8 131.5 130.9 129.9 129.8 129.2 129 128.3 128.3 127.4 126.9 126.8 126.7 125.8 125.4 125.8 125.6 125 124.9 124.8 124.4 124.3 124 124 124.1 123.8 124.5 124 124 123.6 123.7 124.1 123.9 124.2 124.5 124.5 124.7 124.9 125.3 125.3 125.7 126.2 126.4 126.6 127 127.3 127.9 128.2 128.5 129 129.3 129.7 130.2 130.7 131.3 131.6 132.3 132.6 133.3 133.6 134.4 135.2 135.4 136.3
137 137.5 138.2 138.7 139.5 140.2 140.7 141.3 142 142.6 143.4 144.2 144.5 145.1 146 146.9 146.6 147.9 148.6 149.4 149.8 150 150.9 152 152.2 153 153.1 153.4 154.6 155 155.3 156.3 156.7 156.8 157.7 158.1 158.4 159 159.2 159.6 160.1 160.5 160.7 161.4 161.4 161.8 162 162.1 162.4 162.6 162.9 163.5 163.2 163.4 163.5 164 163.4 163.8 163.8 163.9 163.5 163.8 163.5 163.1 163.3 163.2 163.4 162.6 162.7 162.3 162.7 162 161.9 161.3 161 160.7 160.5 160.3 159.6 159.4 159.3 158.4 158.1 157.6 157.2 156.6 156 155.3 154.9 154.4 154.2 152.9 152.5 152 151.2 150.9 150.3 149.6 149.2 148.5
147.8 146.9 146.3 145.8 144.8 144.4 143.7 143.5 142.6 141.7 141.4 140.3 139.7 139.3 138.5 138 137.1 136.6 135.9 135.2 134.6 134.3 133.8 133.1 132.3 131.9 131.6 131.2 130.4 130.5 129.3 128.7 128.7 127.8 127.9 127.3 127.2 126.7 126.2 126.1 126 125.7 125.3 125.1 124.7 124.5 124.4 124.1 123.9 123.8 123.7 124.1 123.7 123.8 123.3 123.6 123.5 123.6 123.9 123.8 124.3 123.9 124.5 124.6 124.6 124.7 125 125.3 125.6 125.9 126.4 126.8 126.7 127.3 127.7 127.9 128.4 129.4 129.6 130 130 130.9 131.9 132.2 132.4 133 133.5 134.4 134.8 135.2 135.9 136.4 137 137.8 138.5 139.1 139.8 140.4 140.5 141.9
142.2 142.7 143.4 144 145 145.6 146.2 146.8 147.6 148 148.6 149.2 150.3 150.4 151.5 151.7 152.4 152.9 153.6 154.4 154.7 155.3 155.6 156.2 156.8 157.2 158 158.3 158.7 159 159.5 159.6 160 160.2 160.9 161.2 161.6 161.7 161.9 162.1 162.5 162.7 162.6 163.1 163.3 163.3 163.3 163.3 163.3 163.7 163.6 163.2 163.1 163.4 163.1 163.2 162.8 163.3 162.3 162.2 162.2 161.9 161.6 161.5 161.5 160.9 160.7 159.9 159.9 159.5 158.9 158.6 158.2 157.7 157.3 156.4 156.4 155.7 155.2 154.6 154.3 153.8 153 152.7 151.7 151.2 150.4 150.2 149.8 148.9 148.7 147.9 146.8 146.2 145.8 145.2 144.5 143.7 142.9 142.2
141.9 141.2 140.3 140.3 139.1 138.6 137.6 137.4 136.3 136.3 135.1 135.1 134.3 133.6 132.8 132.3 132 131.2 131.2 130.4 129.7 129.1 129.4 128.8 128.1 127.8 127 126.9 126.3 126.5 125.5 125.7 125.3 124.8 125.2 124.9 124.1 123.9 123.9 124.1 123.5 123.5 123.8 123.2 123.5 123.4 123.1 123 123.5 123.3 123.8 123.8 123.7 123.9 123.8 124.5 124.3 124.5 125.4 125.2 125.8 125.8 126.2 126.4 127.4 127.3 127.9 128.2 128.7 129.5 129.6 129.9 130.7 131.3 132.1 132.3 133.2 133.5 134.1 134.6 135.4 135.9 136.7 137.3 138.3 138.2 138.6 139.7 140.8 141.2 141.8 142.6 143.4 143.7 144.5 145.5 145.9 146.7 147.3 148.3
148.7 149.6 150.4 151.3 151.2 152.3 152.7 153.5 154.3 154.5 155.3 155.6 156.4 157 157.5 157.9 158.6 158.8 159.4 160.1 160.7 160.5 161.1 161.9 161.9 162.6 162.6 163.4 163.6 163.7 163.7 164.4 164.4 164.6 164.4 165 165.2 165.2 164.9 165.5 165.4 165.3 165.5 165.1 165.2 165 165.1 165.3 164.7 164.1 164.1 164 164.2 163.6 163.3 163.4 162.6 162.5 162.2 162 161.5 160.9 160.8 159.9 159.8 159.4 158.4 158.3 157.8 157.1 157.2 155.9 155.8 154.5 154.2 153.8 152.8 152.4 152.1 151 150.2 149.4 149.3 148.4 147.6 147.2 146.4 146 145.1 144.3 143.9 142.8 141.9 141.2 140.9 140.3 139.4 139 138 137.7
136.8 136.2 135.5 134.7 134.3 134 133.1 132.6 132 132 130.8 130.4 130.2 129.2 128.9 128.4 128 127.8 127.3 126.6 126.4 126 125.7 125.2 125.3 125.2 124.3 124.3 123.7 123.3 123.9 123.8 123.3 122.9 123.3 123.1 123 122.6 123 123.1 123.1 123 123.1 123 123.5 123.6 123.8 124.2 123.9 124.7 124.8 125.1 125.6 125.7 126 126.7 126.5 127.5 127.7 127.7 128.5 129.3 129.4 129.7 130.1 131.3 131.3 132 132.6 133.1 133.8 134.2 134.7 135.6 136 136.7 137.3 138 138.8 139.8 140.4 140.9 141.6 142.2 142.9 143.6 144.3 144.7 145.4 146.3 147.3 147.6 148.1 149.3 149.7 150.1 150.8 151.8 152 152.7
153.3 154.1 154.5 155.5 155.8 156.2 156.9 157.3 157.8 158.1 158.7 159.2 160 160.4 160.7 161.1 161.5 161.9 162.1 162.5 162.6 162.8 163.1 163.8 163.2 163.7 164.2 164.4 164.3 164.4 164.5 164.6 164.5 164.6 164.7 164.6 164.4 164.4 164.4 164.2 164 163.9 163.7 163.7 163.6 162.9 162.9 162.1 162.3 161.7 161.9 161.6 161.2 160.5 160.1 159.6 159.1 158.7 158 157.6 157.1 157.1 156.3 155.3 154.8 154.6 153.6 152.8 152.5 151.9 151.3 150.6 150.1 149.6 148.8 148.3 147 147 146 145.4 145 143.8 143.2 142.8 141.7 141.4 140.5 140.1 139 138.3 137.8 137.3 136.3 135.9 135.5 134.9 134.2 133.4 132.8 132.5
131.6 131.2 130.8 130 129.6 128.8 128.8 127.7 127.7 127.5 127.1 126.3 126 125.6 125.4 125.1 124.3 124.7 124.3 123.5 123.8 122.9 123.8 123.1 123.2 123 122.7 122.8 122.8 122.7 122.8 122.8 122.9 122.4 123.2 123.2 123.5 123.7 123.8 123.5 124.2 124 124.3 124.5 125.1 125.4 125.7 125.9 126.3 126.7 127.4 127.5 128.1 128.5 129.1 129.6 130.5 130.5 131.3 131.5 132.8 133.1 133.6 134.2 134.8 135.2 136.4 136.7 137.2 138.2 138.4 139.4 140 140.3 140.9 141.7 142.4 143.3 143.7 144.5 145.1 146 146.6 147.3 148.2 148.7 149.4 150.4 150.4 151.3 152.2 152.9 153.4 153.8 154.4 154.8 155.5 155.9 156.5 157.4
157.5 158.2 158.9 159.2 159.4 160.1 160.6 161.3 161.5 161.5 162.2 162.2 162.7 162.8 163.5 163.4 163.8 164.1 164.1 164.3 164.8 165 164.3 164.6 565* 564.6* 564.7* 564.9* 164.7* 164.9* 164.8* 164.6* 164.6* 164.2 164.3 164 163.9 163.4 162.9 162.8 163 162.4 162 161.6 161.1 161.1 160.6 159.8 159.6 159.1 158.4 158.3 157.4 157.3 156.5 155.7 155.7 155 153.9 153.9 152.7 152.8 151.6 151.2 150.5 149.9 149.3 148.2 147.7 147.1 146.4 145.5 145.2 144.4 143.5 143.2 142.3 141.7 140.7 140.5 139.3 138.7 138.4 137.5 136.8 136.3 135.8 135 134.8 133.6 133.2 132.6 132 131.7 130.7 130.3 129.9 129.4 128.5 128.2
128.2 127.7 126.7 126.5 126.1 125.9 125.4 125 124.6 124.4 123.7 123.8 123.2 123 123 122.9 123 122.8 122.9 122.3 122.6 122.2 122.2 122.4 122.7 122.6 122.8 122.7 122.5 122.7 123.3 123.2 123.9 123.7 123.8 124.4 124.5 124.8 124.9 125.5 125.6 125.7 126.8 126.8 127 128 128.3 128.9 129.3 130 130.4 131.1 131.5 132.3 132.4 133.3 133.9 134.9 135.2 135.5 136.2 137.1 137.2 138.6 138.9 139.4 140.2 140.8 141.9 142.4 143.1 143.5 144.2 145.3 145.8 146.7 146.9 147.9 148.6 148.9 150 150.3 151.1 151.9 152.5 153 153.4 154.2 155 155.3 155.8 156.8 157 157.3 158 158.2 158.9 159.3 159.8 160.4
160.5 160.8 161.2 161.8 162.1 162.3 162.7 162.9 163.2 163.6 163.3 164.2 163.6 164.2 164.2 164.5 164.4 164.3 164.4 164.6 164.7 164.6 164.1 164.1 164.3 164.1 163.8 163.7 163.5 163.5 163.2 162.9 162.6 162.1 161.8 161.3 161.6 161.3 160.7 159.9 159.5 159.3 158.4 158.4 157.9 157.2 157 156.3 155.7 154.9 154.4 153.9 153.2 152.6 152.2 151.4 151.3 150.2 149.4 148.8 147.9 147.5 146.8 146.7 145.6 144.8 144.3 143.7 142.6 142 141.1 140.7 140.1 139.4 138.6 138 137.1 137 136.4 135.6 135.2 134.2 133.4 132.7 132.5 131.8 131 130.4 130.2 129.5 128.7 128.6 127.9 127.6 127.3 126.7 126.3 125.8 125.4 125.4
125.1 124.7 124.3 124.3 123.8 123.4 122.9 123 122.8 122.7 122.2 122.7 122.5 122.2 122.4 122.2 122.2 122.2 121.9 122.2 122.9 122.4 122.9 123.1 123.2 123 123.6 123.4 123.9 123.9 124.2 124.5 125.2 125.2 125.5 126 126.3 126.7 127.7 127.3 128.1 128.3 129 129.5 129.7 130.2 131.4 131.9 132 133 133.5 134 134.5 135.4 135.7 136.2 136.9 137.7 138.1 138.5 139.3 140 140.9 140.9 141.9 142.3 143 143.9 144.5 145.3 145.5 146.2 146.9 147.3 148.3 148.9 149.1 149.8 150.3 151.2 151.4 152 153 153.6 153.8 154.2 154.6 155.5 156 156.4 156.3 156.7 157.4 157.8 157.8 158.3 159.2 159.2 159.4 159.5
160 160.6 160.3 160.7 160.8 160.9 161.1 161 161.3 161.5 161.8 161.3 161.6 161.2 161.4 161.3 161.5 161.5 160.9 161.2 161 160.9 160.6 160.4 159.7 159.7 159.2 159.2 158.7 158.9 158.1 158 157 157.5 157 156.3 156.2 155.4 155.1 154.5 154 153.7 152.9 152.7 151.5 151.5 150.8 150.3 149.6 148.6 148.4 147.6 147.2 146.8 146.2 145.8 144.8 144.2 143.4 142.8 141.9 141.7 140.6 139.8 139.5 138.9 138.1 137.8 136.8 136.3 135.7 135.3 134.5 134.1 133.4 132.9 132.6 131.6 131.3 130.6 130.1 129.9 129 128.8 128.3 127.5 127.4 127 126.2 125.8 125.7 125.2 125 124.7 124 124 123.5 123.2 123.2 122.8
122.3 122.5 122.4 122.3 122.3 122.2 122.2 121.8 121.9 121.8 121.8 121.6 122 121.9 122.1 122.2 122.3 122.7 122.3 123.2 123.1 123.4 123.9 123.8 123.9 124.4 124.6 125 125.2 125.5 126.6 126.5 127.3 127.7 127.7 128.5 129 129.4 129.9 130.3 130.6 131.3 131.9 132.5 133.1 134 134.1 134.9 135.3 136.2 136.7 137.1 137.8 138.5 139 139.8 140.1 141 141.7 142.2 143.2 143.7 144.2 144.8 145.7 146.1 147.1 147.3 147.9 148.7 149.3 149.8 150.2 151.2 151.3 152.2 152.8 153.1 153.7 153.9 154.3 154.9 155.6 155.9 156 156.7 157.1 157.4 157.6 158.1 158.7 158.7 159.3 159.5 159.3 159.8 160.2 160.4 160.8 160.5
161.2 160.9 160.5 161 161 161.3 161.1 161.5 161.2 161.3 161 160.8 161.1 160.5 160.5 160.7 160.4 160.2 159.8 159.3 159.2 158.8 159.1 158 157.5 157.8 157.2 157.2 156 155.9 155.5 155 154.6 154 153.6 153.3 152.7 152.2 151.5 150.8 150.7 149.8 149.5 148.6 148.1 147.6 147.2 146.4 145.8 144.9 144.4 143.6 143.1 142.7 141.9 141.3 140.5 140 139.2 138.8 138.2 137.5 136.9 136.4 135.6 134.9 134.5 134 133.2 132.5 132.1 131.4 131.3 130.6 129.6 129.2 128.5 128.2 127.5 127.2 126.8 126.7 126.6 125.5 125.2 125.1 124.7 124.3 123.9 123.6 123.5 123.3 123.1 122.7 122.3 122.2 122 122.6 121.7 122.1
121.6 121.5 121.7 121.8 121.5 121.8 121.5 121.6 121.7 121.7 121.9 122 122.6 122.4 122.7 123.3 123.2 123.7 123.8 124.2 124.4 125 125.4 125.5 126 126.4 127 127.7 127.8 128.4 129.1 129.2 130.1 130 130.8 131.2 132.1 132.6 132.9 134 134.6 135.3 135.5 136.4 137.2 137.7 138.3 139.1 139.6 140.3 140.6 141.6 142.5 143.2 143.5 144.3 145.1 145.4 145.9 147.2 147.6 148.1 149 149.6 149.9 150.6 151.2 151.8 152.7 153 153.8 154.1 154.5 155.3 155.7 156 156.7 156.9 157.2 157.9 158.8 159.1 159.7 159.5 160 160.5 161.3 161.5 161.3 161.7 161.7 162.2 162.9 162.3 162.3 162.5 162.7 162.7 162.7 163
163.2 162.9 163.2 163 163.1 163.5 162.8 162.3 162.5 162.1 162.1 162 161.7 161.1 161.4 160.7 160.6 160.4 159.8 159.1 158.8 158.6 158.2 157.5 157.2 156.6 156.2 156 155.3 154.7 154 153.6 153.1 152.7 152 151.1 150.6 150 149.6 148.8 148 147.3 147.1 146.2 145.5 145 144.5 143.6 143.1 142 141.9 140.7 140.1 139.7 138.5 138.3 137.5 136.9 136.4 135.3 134.7 134.1 134 133.2 132.3 132.2 131.3 130.4 130.2 129.6 129.4 128.8 127.8 127.7 127.4 126.8 126.5 125.6 125.6 124.8 124.6 124.2 124.2 123.7 123 122.8 122.8 122.8 122.3 121.9 121.3 121.7 121.7 121.5 121.7 121.4 121.2 121.3 121.2 120.9
121.3 121.4 121.4 121.8 121.7 121.5 121.8 121.8 122.4 122.9 122.9 123 123.4 123.7 124 124 125.2 125.2 125.4 126 126.6 126.5 127.2 127.7 128.1 128.8 129.1 129.7 130.1 130.9 131.6 132.3 132.3 132.7 133.5 134.3 134.9 135.7 136.2 136.5 137.5 138.2 138.4 139.4 140.5 140.9 141.5 141.9 143.1 143.3 143.9 144.6 145.4 145.7 146.8 147.3 147.8 148.7 148.9 149.5 150.6 151 151.6 152.2 152.7 153.5 153.4 154.3 154.7 155.2 156.1 156.4 156.8 157.6 157.7 157.9 158.4 158.8 159.2 159.1 160.2 159.9 160.6 161.1 160.9 161.2 161.4 161.9 161.6 162 161.9 162.3 162.2 162 162.5 162.1 161.6 162.4 162.2 162.5
161.9 162 162 161.7 161.6 161.3 160.9 161 160.5 160.4 159.9 159.9 159.3 158.8 158.9 158.4 158 157.9 156.9 156.5 155.9 155.6 155 154.8 154.3 153.3 152.9 152.3 151.6 151.1 150.7 150.5 149.5 148.7 148.2 147.7 146.6 146.1 145.6 144.9 144.5 143.9 142.6 142.3 141.8 141.2 140.4 139.6 139.3 138.7 137.9 137.2 136.4 135.7 135.2 134 133.8 133.3 132.6 131.9 131.6 130.7 130.4 129.5 129 128.7 128.6 127.9 127.5 126.8 126.4 125.7 125.4 125.1 124.7 124.7 124.2 123.5 123.3 122.9 123 122.8 122.2 122.2 122.2 121.8 121.6 121.3 121 121.2 121.2 121 121.3 120.7 121.3 121.5 121.1 121.4 121.4 121.1
121.3 121.5 122.2 122.3 122 122.6 122.6 122.9 123.1 123.4 124.2 124.4 125.1 125.5 125.3 126 126.5 127 127.4 128 128.7 128.8 129.6 129.8 130.5 130.8 131.6 132.2 133.1 133.6 134.3 134.8 135.4 135.9 136.6 137 137.9 138.6 139.3 139.9 140.3 141.4 142.3 142.7 143.3 144 145.1 145.6 145.8 146.6 147.2 147.6 148.1 149.2 150 150 150.9 151.5 152.4 152.9 153.2 153.5 154.6 154.8 155.6 156.1 156.5 157.2 157.7 157.4 158.4 158.6 159 159.2 159.7 160.1 160.3 160.8 161.1 161.2 161.4 161.6 161.7 162 161.9 162.2 162.4 162 162.6 562.5* 562.6* 562.3* 562.3* 162.6* 162.3* 162.7* 161.9* 162.2 162 162.1
161.4 161.4 161.2 160.5 161.1 160.6 160 159.8 159.2 159 158.6 158.1 157.9 157.1 156.7 156.6 155.9 155.5 155.2 154.8 153.6 153.3 152.8 152.4 151.9 151.5 150.5 149.7 149.2 148.7 148.1 147.2 146.4 146.2 145.2 144.6 143.9 143.5 142.6 142.1 141.3 140.6 140 139.3 138.5 137.9 137.7 136.8 135.9 135.3 134.8 133.9 133.5 133 132.6 131.2 131 130.2 130 130 128.7 128.3 127.8 127.4 126.4 126.4 125.8 125.5 124.7 124.9 124.3 123.9 123.3 123 122.8 122.7 122.3 122.2 121.8 121.4 121.2 121.5 121.2 120.9 120.8 121 120.7 121.1 120.6 120.7 120.6 120.5 120.7 120.7 121.1 121 121.6 121.6 121.7 121.8
121.9 122.4 122.5 123 123 123.5 123.7 124.1 124.6 125 125.8 125.5 126.3 126.9 127.4 127.9 128.3 128.8 129.4 129.9 130.7 130.9 131.7 132.1 133 133.2 134.6 134.5 135.1 136.1 137 137.2 138 138.5 139.3 140.1 140.5 141.2 141.9 142.5 143 144.1 144.5 145.2 145.7 146.8 147.2 148 148 149.3 149.6 150.1 151.1 151.5 151.9 152.4 153.1 153.9 154 154.8 155.4 155.6 156.2 156.7 157.6 157.4 157.8 158 158.7 158.5 159.4 159.6 160.4 160.4 160.7 160.6 161 161.2 161.1 161.5 161.2 161.7 161.8 161.9 161.8 162.2 162.3 162.3 162.3 161.9 162.2 162.1 161.7 161.6 161.3 161.7 161.3 160.9 160.9 160.4
160.3 160.1 159.4 159.6 158.8 158.3 158 157.8 157.6 157.1 156.5 156 155.3 154.8 154.5 154.1 152.9 152.7 152.3 151.7 150.6 150.5 149.8 149 148.2 148 147.3 146.9 146.5 145.5 145.2 144 144.1 142.5 142 141.6 140.8 140.2 139.4 139 138 137.5 136.8 136.2 135.6 134.9 134.3 133.8 132.7 132.5 131.9 131.3 130.8 130 129.8 128.8 128.4 128.2 127.5 126.9 126.4 126.3 125.8 125 124.7 124.3 123.7 123.7 123.2 122.7 122.9 122.4 122.4 121.9 121.4 121.8 120.9 120.7 120.8 120.5 120.4 120.6 120.4 120.5 120.6 120.3 120.4 120.7 120.5 120.5 120.3 120.9 120.6 121 121.4 121.5 121.6 122 122.3 122.5
122.8 122.9 123.3 123.9 124.3 124.6 125.1 125.4 125.9 125.9 126.1 126.9 127.4 128.2 128.6 128.8 129.5 130.5 130.8 130.9 131.8 132.6 132.8 133.7 133.9 134.4 135.2 135.7 136.7 137.5 137.6 138 139.2 139.3 140.1 140.8 141.3 142.2 142.6 143 143.8 144.2 145.2 145.4 146.2 146.8 147.4 147.9 148.6 149.5 149.7 150.1 150.4 151 151.6 152.5 152.3 153.5 153.7 154.3 154.4 154.7 155.3 155.6 155.8 156.6 156.2 156.6 157.1 157.4 157.8 157.9 157.9 158.7 158.5 158.7 158.9 159 158.9 159.3 159.1 159.4 159.1 159.2 159.2 159.4 159.1 158.8 158.6 158.8 158.6 158.2 158.2 157.8 157.8 157.7 157.6 156.9 156.7 156.4
156.3 155.7 155.1 155.2 154.5 154.7 154 153.5 153.1 152.7 151.9 151.7 150.7 150.6 150.3 149.5 148.8 148.6 148 147 147.3 146.1 145.2 145.2 144.3 143.8 143.3 142.5 142.1 141.2 140.7 139.7 139.3 138.8 138.5 137.8 136.8 136.2 135.7 135.3 134.7 133.9 133.2 132.7 132 131.7 130.9 130.2 129.9 129.3 128.6 128.8 128 127.3 126.8 126.8 126.1 125.4 125.8 124.4 124.3 124.1 123.7 123 122.9 122.3 121.9 122.1 121.9 121.5 121.4 121.1 120.9 120.8 120.5 120.5 120.4 120.2 120 119.7 120.1 120.3 120.5 120.2 120.4 119.9 120.2 120.4 120.8 120.8 120.7 121.4 120.8 121.6 121.6 121.6 122 122.6 123 123.1
123.6 124 124.6 124.7 125.4 125.7 126.1 126.1 127 127.7 127.8 128.5 129.1 129.6 129.8 130.6 130.9 131.5 132.1 132.9 133.3 133.9 134.6 135.3 136.1 136.6 137 137.4 138.1 138.9 139.6 140.1 140.5 141.5 141.7 142.3 142.9 143.7 144.5 145.4 145.8 146.2 146.8 147.2 147.7 148.1 149.2 149.3 150.1 151.1 151.3 151.6 151.9 152.5 152.7 153.3 153.6 154 154.8 155.2 155.3 155.5 156.1 156.6 156.5 156.8 157.1 157.4 157.3 158 158.3 158.5 158.5 158.7 158.6 158.7 158.7 158.8 158.9 158.5 158.9 158.6 158.6 158.6 158.7 158.6 158.4 158.1 157.9 158.1 157.9 157.5 157.1 157.1 156.5 156.4 156.1 155.9 155.8 155.2
154.8 154.1 154.1 153.5 153.1 152.5 152.1 151.7 151.2 150.7 150 149.9 149 148.3 148.2 147.5 146.8 146.5 145.7 145.3 144.1 143.9 143 142.7 142 141.3 140.8 139.9 140.1 139.1 138.2 137.6 137.1 136.3 135.7 135.3 134.8 134.1 133.4 132.8 132.4 131.8 131 130.8 130.1 129.9 129.1 128.4 127.5 127.5 127 126.6 126 125.9 125.1 125 124.4 124.1 123.6 122.9 122.7 122.2 122.2 122.2 121.4 121.5 121 121.1 120.5 120.6 120.2 120 120.2 120 120.1 120.2 119.8 119.8 119.8 119.6 119.8 119.8 119.8 120.4 120.4 120.2 120.6 120.8 120.7 121.2 121.2 121.6 122 122.1 122.6 122.8 123.2 123.7 123.9 124.3
124.7 125.2 125.7 126.3 126.5 127.5 127.6 128.1 128.6 129.3 129.8 130.5 130.8 131.3 132 132.7 133 133.7 134.4 134.8 135.3 136.5 137.1 137.7 138.3 139.2 139.6 140.2 140.9 141.7 141.9 143 143.5 144.1 144.9 145.5 145.9 146.8 147.1 147.4 148.8 149 149.5 150 150.4 151.3 152 152.4 152.9 153.5 153.9 154.5 155.1 155.5 155.9 156.1 156.5 156.7 157.4 157.7 157.7 158 158.5 158.8 159.3 159.5 160 159.9 160 160 160.1 160.2 160.5 160.4 160.5 160.9 160.4 160.8 160.4 160.4 160.8 160.9 160.3 159.9 160 160 159.8 159.5 159.3 158.9 158.7 158.7 158.3 158 157.7 157.1 156.7 156.5 156.1 155.1
154.9 154.3 154.3 153.7 153.3 152.7 152.1 151.5 151 150.3 149.8 149.2 148.8 148 147.6 146.6 146.3 145.8 145 144.4 144 143.5 142.6 141.5 141.4 140.8 140.2 139.6 138.5 138 137.2 136.9 136.2 135.1 134.8 134.4 133.5 132.7 132.3 131.8 131.2 130.4 129.9 129.3 128.8 128.2 127.6 127.3 126.5 126 125.8 125.1 124.7 124.1 124.3 123.6 122.9 122.5 122.5 122.1 121.5 121.8 121.3 121 120.7 120.9 120.4 120.3 119.7 120 119.8 120 119.4 119.5 119.6 119.6 119.7 119.8 119.3 119.8 119.9 119.6 120.1 120.2 120.5 120.6 120.7 120.8 121.6 121.6 121.9 122.2 122.3 122.7 123 123.6 123.7 124 125.1 125.2
125.7 126.1 126.5 127.2 127.6 127.7 128.2 128.9 129.6 130 131 131.4 131.8 132.5 132.5 133.7 134.6 135 135.4 136.4 136.6 137.5 138.5 139.1 139.6 140.3 140.7 141.4 141.7 142.7 143.3 144 144.5 144.8 145.7 146.7 146.9 147.7 148.7 149 149.2 150 150.2 150.8 151.8 152.1 152.3 152.9 153.4 154.1 154.4 155.4 155.4 155.9 156.3 156.5 156.9 157.2 157.2 157.6 158.4 158.5 158.6 158.5 159 159.3 159.3 159.6 159.7 159.6 159.7 160 160.2 160 160.1 160 160.2 159.9 159.8 159.5 159.3 159.4 159.4 159 158.9 158.8 158.4 158 157.9 157.7 157.2 156.9 156.6 156.3 156.1 155.8 155.2 154.5 154.4 154.1
153.5 152.9 152.4 151.6 151.1 151 150.6 149.9 149.1 148.6 147.9 147.6 146.8 145.9 145.1 145.4 144.4 144 143.5 142.5 141.8 141.2 140.8 139.6 139.2 138.8 138.2 137.3 136.6 136.1 135.4 134.8 134.1 133.3 133.3 132.3 131.7 131 130.5 130.2 129.6 129.1 128.4 128 127.1 126.5 126.3 125.6 124.9 124.9 124.4 123.6 123.4 123.5 123.1 122.2 122.3 122.2 121.3 121.2 121.1 120.5 120.3 120.5 120.2 120.2 119.8 119.4 119.5 119.8 119.5 119.3 119.4 119.6 119.4 119.4 119.3 119.2 119.3 119.9 119.6 120 120.6 120.2 120.7 120.6 120.8 121.2 121.4 121.9 122.1 122.3 122.9 123.2 123.7 123.9 124.8 125.2 125.1 126.2
126.2 126.8 127.4 127.8 128.3 129.1 129.2 130 130.6 131.5 131.8 132.7 133.1 133.8 134.4 135.1 135.5 136.2 136.8 137.3 138.2 138.7 139.6 140.2 140.8 141.1 142 142.5 143.6 143.6 144.3 145.1 146 146.4 146.8 147.7 148.7 148.9 149.4 149.9 150.4 150.9 151.6 152 152.6 152.8 153.5 154.1 154.5 154.9 155.5 155.7 156.4 156.5 156.8 157.1 157.6 157.6 158.4 158.4 158.9 159.2 159.5 159.4 159.4 159.8 159.9 160 160.2 160 560.2* 560.5* 560.2* 560.2* 159.8* 160.2* 159.7* 160* 160.1* 159.7 159.7 159.3 159.3 158.9 159 158.4 157.8 158 158 157.1 156.7 156.9 156.4 155.7 155.4 154.8 154.6 154.1 153.6 153.3
152.6 152.4 151.5 151 150.6 149.8 149.1 148.7 148.1 148.1 146.7 146.6 146.3 144.7 144.8 143.4 143.4 142.7 141.9 141.4 140.8 140.1 139.2 138.5 137.9 137.7 136.9 136.6 135.5 135.3 134.1 133.7 132.9 132.4 131.7 131 130.4 129.9 129.6 129.2 128.4 127.6 126.8 126.7 126.6 125.9 125.3 125 124.6 124.3 123.2 123.1 122.6 122.5 122.1 121.5 121.4 120.9 120.9 120.3 120.2 120 119.9 119.3 119.7 119.3 119.3 119.2 119 119 119 119.3 118.9 119.1 118.9 118.8 119.2 119.5 119.4 119.8 119.7 119.9 120.1 120.1 120.8 121 121 121.7 121.4 122 121.9 122.9 123.5 123.6 124 124.6 125.2 125.4 125.7 126.4
126.7 127.5 128.1 128.3 129.1 129.2 129.8 130.9 131.3 131.5 132.3 133.4 134 134 135 135.8 135.8 136.8 137.4 138 138.9 139.3 140.2 140.5 141.2 141.9 143 143.7 143.5 144.6 144.8 146 146 146.7 147.2 148.4 148.8 149.5 150 150.5 151.2 151.3 151.9 152.3 153 153.2 154 154.4 155 155.2 155.5 156 156.4 157 156.7 157.5 157.4 158.3 158.1 158.4 158.7 159.1 158.9 159.4 159.2 159.3 159.2 159.8 159.6 159.8 159.6 159.9 159.8 159.6 159.8 159.5 159.3 159.8 159.2 159.2 158.6 158.7 158.4 158 158.1 157.8 157.5 157.5 156.7 156.7 156.2 155.6 155.2 154.5 154.5 154.1 153.6 153 152.9 152
151.7 151.3 150.5 149.8 149.2 148.6 148.4 147.7 147.2 146.8 146 145.5 144.6 144.3 143.4 142.7 142.1 141.5 141.1 140 139.6 138.6 138.1 137.6 137.7 136.9 135.7 134.7 134.4 133.5 133 132.6 132.2 130.9 130.6 129.8 129.2 128.9 128.7 127.7 127.5 126.7 126.3 125.8 125.7 124.8 124.5 124 123.7 123 122.7 122.2 121.6 121.5 121.3 120.8 120.9 120.4 120.1 120.2 120.1 119.4 119.3 119.2 119 118.9 118.8 118.8 118.9 119 118.7 118.6 118.6 118.4 118.9 118.9 118.8 119.1 119.5 119.6 119.9 120 120.4 120.5 120.7 120.9 121 121.6 121.6 121.9 122.5 122.4 122.7 123.3 124.1 123.8 124.7 124.9 125.2 125.8
126.4 127 128.1 128.5 128.3 129.1 129.7 130.3 130.4 131.3 132 132.5 132.8 133.6 134.2 134.8 135 135.8 136.7 137.4 137.5 138.5 139.3 139.3 140.4 140.9 141.4 141.7 142.8 143.3 143.8 144 144.7 145.4 146.2 146.8 147.2 147.6 147.8 148.4 148.8 149.7 150 150.6 150.8 151.4 151.8 152.2 152.7 153.2 153.2 153.7 154.1 154.4 154.1 154.7 155.2 155.2 155.3 155.8 155.5 156.4 156.3 156.3 156.5 156.9 156.7 156.6 156.6 157 156.8 157 156.5 156.6 156.8 156.6 156.4 156.3 156 156.1 155.8 155.6 155.4 155.1 154.8 154.6 154.4 153.9 153.6 153.2 152.6 152.9 152.5 151.8 151.4 151.1 150.2 150.3 149.6 149.1
148.6 148.2 147.5 147.2 146.3 146.1 145.7 145.2 144.5 144.1 143.4 142.8 142.2 141.3 140.8 140.3 139.8 139 138.7 137.9 137.2 137 136.3 135.7 134.8 134.4 133.6 133.1 132.5 132.2 131.3 130.6 130 129.8 129.1 128.9 128.3 127.7 127.2 126.7 126.4 125.7 125.3 124.3 124.5 123.9 123.2 123.3 122.5 122.5 122.1 121.6 121.5 120.9 120.8 120.3 119.9 120.1 119.9 119.5 119.3 119.2 118.9 118.4 118.9 118.5 119 118.3 118.5 118.4 118.5 118.6 118.6 118.2 118.3 118.8 119 118.9 118.9 119.1 119.3 119.6 120 120 120.3 120.5 121 121.2 121.6 121.9 122.5 122.6 122.8 123.2 123.9 124.4 124.2 125 125.4 125.7
126.3 127 127.6 128.1 128.5 129.1 129.5 130.3 130.8 131.2 131.6 132.7 133.2 133.7 134.1 134.9 135.5 136.1 136.4 137.2 137.9 138.2 139.1 139.5 140.4 140.9 141.6 142.1 142.4 143.2 143.6 144.2 145.1 145.6 145.4 146.4 146.6 147.5 148.1 148.2 148.7 149 149.7 150.2 150.4 151.4 151.9 152.1 152.5 152.9 152.9 153.9 153.6 154.3 154.3 154.7 155 154.8 155.3 155.5 155.9 155.7 155.8 156 155.8 156.1 156.6 156.4 156.3 156.4 156.6 156.6 156.3 156.1 156.2 156 155.8 155.9 155.7 155.6 155.2 155.4 154.9 154.5 154.7 154.3 154.2 153.7 153.6 152.8 152.9 151.9 152 151.4 151.1 150.6 150.4 149.5 149.3 148.6
148 147.4 147.4 146.6 146 145.8 145.1 144.5 143.9 143.5 142.9 142.3 141.8 141.1 140.2 139.8 139.1 139 138.3 137.7 136.9 136.6 135.7 134.9 134.2 133.7 133.3 132.9 131.9 131.9 131 130.3 130.1 129.1 128.6 128.3 127.6 127.3 126.3 126.3 125.4 125.3 124.8 124.4 123.8 123.6 123.3 122.4 122.4 122 121.6 121.2 121.3 120.6 120 120 119.9 119.6 119.1 119 119 118.9 118.5 118.2 118.3 118.5 118.3 118.2 118.2 117.9 117.9 118 118.1 118.3 118.1 118.7 118.6 118.4 118.7 119.1 118.8 119.2 119.4 119.9 120.3 120.5 120.6 120.7 121.5 121.9 122.2 122.5 122.7 123 123.9 124.2 124.5 125.3 125.8 126.3
126.9 127.1 127.4 128 128.7 129.3 130 130.5 131.2 131.5 132.7 133 133.8 134 134.6 135.6 136.1 136.7 137.4 138.1 138.7 139.2 140.4 140.7 140.6 141.5 142.5 143 143.6 144.4 144.8 145.3 145.9 146.5 147.1 148.1 148.1 148.7 149.4 149.8 150.3 150.6 151.3 151.8 152.3 152.7 153 153.4 154.1 154.5 154.6 154.9 155.2 155.9 156.3 156.6 156.5 156.9 156.8 157.3 157.3 157.6 158 157.5 157.8 158.1 158.1 158 158.4 158.4 158.4 158.7 158.2 158.2 158.1 158.2 157.8 157.8 158 157 157 156.7 156.5 156.7 156.3 155.8 155.7 155.3 154.9 154.9 154.3 153.9 153.1 152.9 152.5 151.9 151.8 151.1 151 150.1
149.5 149.6 148.8 148.1 147.6 146.6 146.3 145.8 145.3 144.6 143.9 143.6 142.5 142.1 141.1 141.3 140.7 139.6 139.5 138.5 137.8 137 136.8 135.5 135.2 134.8 133.6 133.4 132.9 131.8 131.9 131 130 129.8 129.2 128.9 127.9 127.5 127.1 126.2 126.1 125.4 124.8 124.4 123.9 123.5 123.5 122.7 122.4 121.8 121.7 121.4 120.7 121 120.3 119.7 119.6 119.2 119.3 119.3 119.3 118.5 118.3 118.6 118.1 117.9 117.9 117.8 117.9 117.9 117.5 117.6 117.9 118.1 118.1 118.2 118.1 118.4 118.4 118.8 119 119.1 119.1 119.6 119.8 119.9 120.2 120.8 120.8 121.3 121.9 121.9 122.5 122.8 123.2 123.8 124.4 124.9 125 125.6
126.4 126.8 127.1 127.5 128.3 128.9 129.4 129.7 130.5 131.2 131.6 132.2 133.1 133.6 133.9 134.8 135.5 135.6 136.3 137.3 137.6 138.4 138.8 139.7 140.3 141 141.3 142.1 142.8 143.4 143.9 144.1 144.7 145.9 146.5 146.6 147.3 147.7 148.5 148.8 149.7 149.7 150.2 151.1 151.4 151.9 152.5 153 152.6 153.4 154.1 154.1 154.2 154.7 155.3 155.5 155.7 155.8 156.6 156.7 156.6 156.3 157.1 156.9 157.2 157.6 157.6 157.6 157.5 157.4 157.3 157.8 157.6 157.4 157.8 157.5 157.1 156.7 157 156.7 156.3 156.7 156 155.8 155.5 155.1 155.5 154.8 154.7 154.3 154 153.6 153.1 152.8 152.4 151.5 151.3 151 150.4 150.1
149.2 149.1 148.7 147.9 147.4 146.5 146.2 145.2 145 144.5 143.8 142.6 142.5 142.3 141.4 141 140 139.6 138.8 138.4 137.4 136.9 136.5 136.1 135.2 134.7 133.4 133.4 132.4 131.9 131.6 130.6 130.4 129.7 128.9 128.5 128.1 127.3 126.8 126.8 125.9 126 125.2 124.5 124.1 123.5 123.1 122.7 121.9 121.8 121.3 121 120.6 119.9 120.1 119.8 119.5 119.2 119.1 118.5 118.7 118.4 118.2 118 117.9 118.1 117.7 117.7 117.6 117.4 117.3 117.5 117.2 117.5 117.6 117.9 117.7 118.2 118.1 118.3 118.4 119 118.6 119.2 119.9 119.8 119.9 120.6 120.3 121.2 121 121.5 122.1 122.1 123.1 123 123.4 124 124.5 125
125.5 125.8 126.2 127 127.7 128.2 128.8 129 129.8 130.3 131.1 131.7 132 132.8 133.2 134.1 134.7 135.4 136.1 136.6 136.9 137.5 138.3 139.1 139.7 140.1 140.6 141.3 142.4 143.3 143.6 144.2 144.3 144.9 146.3 145.9 146.8 147.6 147.7 148.6 148.7 149.5 149.9 150.4 150.6 151.3 152 152.3 152.6 153.3 153.6 154.2 154.6 154.8 154.8 155.4 155.6 156 155.9 156.3 156.7 156.9 157.4 157 157.5 157.7 157.5 157.4 157.5 557.9* 557.9* 557.8* 557.7* 157.9* 157.4* 158* 157.4* 157.1* 157.5 157.2 157.2 156.6 156.5 156.2 156 155.7 156 155.2 155.6 154.6 154.4 153.9 153.7 153.3 152.9 152.4 151.9 151.6 151.1 150.8
150.3 149.3 148.9 148.3 148.2 147.4 147.1 146.4 145.8 145.2 144.5 144 143.6 142.9 142.1 141.6 141.1 139.9 139.7 138.8 138.7 137.8 137 136.6 136 135.1 134.5 133.9 133.7 132.7 132 131.5 130.8 130.4 129.8 129.5 129.1 128.1 127.6 127.2 126.5 125.7 125.5 125 124.6 124 123.5 123 122.6 122.5 121.9 121.4 121.2 120.5 120 119.8 119.7 119.4 119.3 118.8 118.5 118.6 118.2 118.2 117.9 117.4 117.3 117.6 117.5 117.1 117.1 117.3 117.3 117.2 117.1 117.2 117.1 117.4 117.6 117.6 117.8 118.1 118.3 118.2 118.9 119.2 118.6 119.7 119.2 119.4 120.3 120.2 121 121.5 121.7 122 122.9 122.9 123.5 124.1
124 124.9 125.4 125.7 126.6 127.3 127.4 128.4 128.8 129.3 129.8 130.1 131.2 131.5 132.5 132.8 133.1 133.7 134.6 135.1 135.9 136.2 137.2 137.6 138.6 138.9 139.4 140.4 140.8 141.5 142.2 142.5 143.1 144 144.4 145.3 145.4 146.5 146.6 147.3 147.9 148.4 148.9 149.2 150.3 150.4 150.6 151.1 151.4 152.4 152.7 152.8 153.4 154.1 154 154.3 155.1 155.4 155.5 155.2 155.9 156.3 156.2 156.5 156.4 156.9 157.4 157 157.8 157 157.2 157.6 157.6 157.1 157.4 157.4 157.4 157.3 157 157 157.1 156.6 156.7 156.4 156 155.8 155.6 155.5 155.1 155.4 154.6 154.1 153.4 153.3 153.1 152.7 152.4 151.7 151.4 151.1
150.6 0.3 -0.1 0 0.3 0.1 0 0.1 -0.3 -0.1 0.1 -0.1 0.3 -0.3 0.2 0 0 0 -0.2 -0.3 0 0 -0.1 -0.2 0.1 0.2 0.1 0.2 0.4 0 -0.2 0.1 -0.2 -0.3 0 0.1 0.1 -0.1 -0.1 0 0 0 0.1 0 0 0 0.5 -0.2 0.3 -0.1 -0.2 0.2 0.1 0.1 -0.5 -0.1 0.4 -0.1 -0.2 0.3 0.1 -0.3 0.1 -0.2 0 0 0.2 0.1 -0.1 0.2 0.2 0.1 -0.3 -0.2 0 -0.1 0 -0.1 0 0.1 -0.2 -0.2 0.1 -0.1 -0.3 0 -0.1 0 0.2 -0.1 -0.2 0.2 0 -0.1 0 0.1 -0.3 -0.2 0 0.2
0 0.1 0 -0.1 0.1 0 -0.4 0.1 -0.2 0.4 -0.2 -0.1 -0.3 -0.2 0 -0.1 0.1 0.2 -0.1 0 0.3 -0.2 -0.1 0.3 0.2 -0.1 -0.1 -0.1 0 0.2 0.3 -0.2 0.2 -0.1 0.2 -0.3 -0.2 -0.3 0.5 -0.3 0.1 -0.3 0.1 -0.2 -0.3 -0.2 0.1 0.2 0 -0.2 -0.4 -0.2 0.2 0 -0.1 -0.1 0 0.2 -0.1 0.2 0.1 0 0 0.1 0.3 0 -0.1 0.1 -0.2 0.1 0 0.4 0.1 0.1 0.1 -0.1 0.1 0.3 -0.2 0.5 0.3 0.2 -0.2 0 0 0 0.2 0.2 -0.1 0.1 0 0 0.1 0.1 0.2 0.2 -0.3 -0.1 -0.1 0.5
0 0.4 -0.1 0.5 0.1 -0.1 -0.2 -0.1 -0.1 0.1 -0.1 0 -0.3 -0.2 -0.1 0.2 0 -0.2 0 -0.3 0 0 -0.2 0 0.2 0 0 -0.1 -0.1 0.2 -0.2 -0.3 -0.1 0 0.3 0 0.2 -0.3 0 0.2 0 0.4 -0.1 -0.3 -0.1 0.1 0 0.2 -0.1 -0.3 0 -0.4 0.3 0 -0.3 0.2 0.1 0.1 0.3 -0.2 0.4 0.1 -0.1 0.2 0.3 0.2 0.2 -0.2 -0.3 -0.1 0.2 -0.1 -0.1 0.1 -0.3 -0.3 0.3 -0.2 -0.3 0.1 0.1 -0.1 0 0.1 0.1 0 0.3 0 -0.4 0 0.3 -0.2 0 0 0.1 -0.1 -0.3 0.2 0 -0.2
-0.3 -0.2 0.2 0 0.1 0 -0.2 0 -0.2 0.2 0.3 -0.1 0.4 -0.1 -0.1 -0.1 0.1 0.4 0.1 0 0.1 0 0.1 0.1 -0.1 -0.1 0.2 0.2 0.2 0.1 -0.1 -0.1 0.1 0 0.4 0.4 0 0 0.4 0.2 -0.2 -0.1 0.2 -0.4 0.1 0.1 0.1 -0.1 0.1 0.1 -0.1 0.3 0.1 0.2 -0.1 0.1 -0.1 0 0.1 0 0 0 -0.1 0.2 -0.2 -0.2 0 0 -0.1 -0.1 -0.2 -0.3 -0.1 0 0.3 -0.3 0.1 0 0.3 -0.1 0.2 -0.4 0.1 0 0 0.2 0.4 -0.1 0.4 0.1 0.1 -0.2 -0.2 -0.2 0.1 0.1 -0.2 -0.2 0 0.4
0.1 0.3 0 0 0.2 -0.1 0 0 0.2 0.2 -0.2 0.2 -0.5 0.2 0.1 0.1 -0.1 0 0 0.2 0.1 0 0.3 0 -0.5 -0.1 -0.3 -0.1 -0.3 0 0.1 0.1 0 -0.3 -0.1 0.1 -0.2 0.2 0 0.1 -0.2 -0.4 -0.2 0.3 0.2 0.1 0.4 -0.3 0.1 -0.3 -0.2 -0.4 -0.4 -0.1 0 -0.4 -0.2 0.1 -0.1 -0.1 0 -0.1 0.2 0 0.3 -0.2 0.1 0.2 0.1 -0.3 -0.1 -0.1 0 0.2 0 -0.1 -0.2 -0.4 -0.2 -0.1 0 0.2 -0.3 0 0 0.1 0.2 0 0.4 0.4 -0.2 -0.1 -0.1 0.1 -0.2 -0.1 0.1 0.5 0.1 0.4
-0.1 0.3 -0.1 -0.2 0 -0.3 0 0.1 0 -0.1 0.1 0.1 0.1 -0.3 0.4 0.2 -0.2 -0.1 0.3 0.3 0 0 -0.1 0 0.1 -0.6 -0.2 0 0.1 0 -0.2 0.2 -0.3 -0.2 0.3 0.3 -0.4 -0.1 -0.1 0 0 -0.1 0.1 -0.2 0 0 0.4 -0.1 -0.1 0 0.1 -0.2 0.3 0.1 0.1 0.1 0.2 -0.3 -0.5 0.2 0.1 0.2 0.2 0.1 0.2 0.1 0.2 -0.2 -0.1 0.3 -0.3 0.2 0 0 0.2 -0.1 0 -0.3 0.1 -0.2 0.3 0.2 -0.2 -0.2 0.1 0.1 0.1 -0.2 -0.1 0.4 -0.4 0.4 -0.1 0.2 0 0.1 -0.1 0.2 0.1 -0.1
0.1 -0.2 0 0.4 0.2 0.2 0.5 -0.2 0.1 0.5 0 0 0.1 0 0.2 0 -0.2 -0.2 0.1 -0.1 0 -0.1 -0.1 0.1 -0.1 0 0.4 0.3 0.3 0.1 0 0.1 0.1 0 -0.1 0.1 -0.1 0.1 -0.1 0.1 0 0 -0.3 0 -0.1 0.3 0.1 -0.1 -0.2 0.2 0.2 -0.2 0.2 0 0.1 0.1 0 -0.1 0.3 0.2 0 -0.3 -0.3 0.1 -0.7 -0.3 0 0.3 0.2 -0.3 0.1 0 0 -0.1 0 0.2 0.1 0 -0.2 0.1 0.4 -0.1 -0.1 -0.4 -0.1 0 -0.2 0.2 0.1 -0.1 -0.3 -0.1 0 0 0 0.1 -0.3 0.1 -0.2 -0.3
0.1 -0.3 -0.1 -0.1 0 0.2 0 0 0 0.1 0.1 0 -0.1 0 0 0 -0.1 0.2 0.1 0.3 -0.1 -0.1 0 -0.2 -0.2 0 0 -0.2 -0.4 -0.1 0.2 -0.2 0.2 -0.3 0 0.2 0.1 -0.2 -0.2 -0.1 -0.3 0 0 0.2 0.4 0.4 0 -0.3 -0.1 0 0.1 0.1 -0.4 -0.3 -0.3 -0.1 0.1 -0.1 -0.2 0 0 0 -0.4 -0.1 0.1 0.2 0.1 -0.1 0 0.1 0 -0.2 -0.3 -0.2 -0.1 0.1 0.1 0.3 0.3 0.1 -0.2 0.3 0.1 -0.1 0.1 -0.2 -0.3 -0.4 0.1 0.4 -0.2 0.2 -0.1 -0.4 -0.1 0 -0.2 0.1 0.2 -0.2
