1.2 -0.3 0.2 0.1 0.4 -0.7 -0.2 -0.4 -0.5 -0.4 -0.3 -0.1 -0.5 0.2 -0.3 -1.6 0.6 -0.2 -0.4 0.1 0.1 0 -0.4 0.1 -0.8 0.7 -0.6 -0.1 0 0.1 -0.1 0.2 -1.8 -0.1 -0.1 -0.3 0.7 -0.6 -0.1 -1.1 0.1 -0.9 -0.9 1.1 0.3 -0.1 0 -0.8 -0.6 0.1 -1.1 0.1 -0.9 -0 -0.6 0.8 0.4 -0.3 -1 -0.5 -0.1 -0.6 0.1 0.4 -0.1 -0.3 0.3 -0.2 0.4 -0.2 0.8 -0.2 -0.6 -0 -0.4 -0.5 -0.1 0.3 -1.2 -0.1 -0.1 -0.1 0.3 -0.7 0.3 -0.2 -0 -0.2 -0.2 -0.3 0.1 1 0.5 0.4 0.2 -0.3 0.3 1 -0.7 0.4
0.5 0.1 0.4 0.7 1.1 0.6 0.8 0.1 0.4 0.1 0.1 -0.3 0.3 0.7 -0.1 0.1 0.3 -0 0.4 0.1 -0.6 -0.5 0.3 0.3 0.5 0.1 0.1 -0.8 0.7 -0.5 0.5 -0.6 -0.4 0.1 -0.2 -0.4 0.4 0.3 0.2 -0.2 -0.4 -0.3 -0.3 -0 0.4 -0.1 -0.4 -0.3 0.6 0.1 0.1 0.1 0.3 0.1 0.6 0.4 -1.4 -0.1 1.5 -0.6 0.1 0.5 -0 0.7 -0.6 -0.6 -0.1 -0.4 -0.5 0.3 0.1 0 -0.2 0.1 -0.1 -0.4 0.3 0.2 0 0.3 -0.6 -0.1 -0.3 0.7 0.3 1.1 0.8 -0.2 -0.5 0.2 -0.1 -0.1 -0.5 0.3 0.1 0.2 0.2 -0.5 -1.1 -0.1
-0.3 -0.3 0.5 -0 0.8 0.1 0.3 0.3 0.4 -0.6 0.5 0.1 -0.5 0.3 0.2 0.6 0.4 0.2 -0.8 0.8 0.7 0.4 0.2 0.6 -0.4 0.4 0 -0.5 0.2 0.2 0.9 0.5 -0.8 -1 -0 -0.1 -0.5 -0.7 -0.1 -0.6 -0.3 0.4 0.1 -0.4 -0.6 -0.1 0.9 -0.3 0.9 -0.4 676.6 661.3 645.2 630.6 615.3 602.1 588.6 574.3 561.7 548.8 535.8 526.4 514 503.1 492.3 482 473.3 461.9 453.6 445 436.9 429.6 421.4 414.1 407.6 402.1 396.4 390.8 386 380.1 376.3 372 367.7 363.8 361.3 357.4 354.8 351.8 350.7 347.5 345 343 340.9 339 335.9 334 332.5 330.2 326.5 324.1
320.6 316.3 313.5 309 305.6 300.4 295.5 289.6 285 278.4 273.8 268.6 261.6 256.9 251.6 245.4 240.9 235.4 230.5 225.5 222 218.3 217 213.2 210.7 208.1 208.1 205.4 205.9 205.3 204.7 204.6 205.4 205.6 207.7 209.5 210.5 212.1 212.8 214.8 215.5 217 218.6 220.2 219.2 219 217.4 217.3 215.1 212.7 210 207.8 204.1 201 196.6 192.8 189.5 185.2 181.3 178.1 174.1 170.4 167.8 165.1 164.1 162.2 161.6 160.9 159.7 160.2 161.1 161.3 162.8 163.7 165.1 167.4 168.8 172.4 174.1 177.4 178.4 181.2 183.1 184.3 185.7 185.7 185.6 185 184.3 182.6 181 178.1 175 171.8 167.8 165 161.9 157.7 155 152.5
149.1 147.3 145 144.9 143.3 142.4 141.1 141.8 141.9 143 143.7 145.7 147.1 149.8 153 154 156.7 160.4 163.2 165.1 167.9 169.8 171.5 173 172.6 173.3 172.5 170.8 169.7 166.6 163.9 162.3 158.1 156.2 152.6 148.6 145.4 141.9 140.5 137.6 137.4 134.4 134.3 132.3 133.3 134.4 134.1 135 136.6 138.8 141.1 142.9 144.6 148.6 151.8 155.3 157 159.7 161.7 164.4 166.6 166.3* 167.5* 166.9* 166.5 165.6 164.2 161.3 159 156.9 153.4 150.3 147 143.6 141.1 138.5 135.9 134.5 132.4 131.7 130.6 130.6 129.9 130.4 130.9 133.4 134.7 136.5 139 140.8 144 146.5 148.8 152.5 155 158.8 160 162 164.3 164.7
164.4 164.9 163.6 163.4 160 157.8 154 152 150.1 145.8 142.2 139.7 136.5 134 132.9 130.7 128.8 127.6 125.4 124.3 125.4 125.3 125.6 126.2 127.7 128.9 130.2 131.9 133.2 134.9 137.5 138.3 140.9 141.5 142.2 143.6 143.3 143.7 143.6 143.5 143.5 143.7 142.3 140.9 140.5 139.6 140.7 140.7 140.6 141.1 141.9 142.8 144.2 145.5 146.7 149.8 152.2 153.2 156.7 159.2 163.2 166.2 170.6 174.1 177.1 180.9 184.7 189 191.9 196.1 198.4 202.5 204.7 205.9 207.6 209.1 209.5 207.6 208.3 207.6 204.7 201.8 200.4 196.8 193.5 190.4 186 183 179.5 176.5 174.1 171.3 170.5 168.1 166.8 164.5 164.2 163.5 163.4 163.6
163.4 164.2 166.3 168.5 170.1 170.9 172.8 175.5 178 180.9 182 183.7 186.3 186.7 187.5 188.6 188 186.9 186 184.1 181.9 178.9 176.6 172.8 169.2 166.5 161.9 159.4 156.1 152.7 150.3 147.1 146.1 144 143 142.9 142 142.5 143.1 144.3 145.2 147.1 148.1 150.5 153.5 156.3 158.6 160.8 163.2 165.8 169.1 170 172 173.5 174 173.4 174.2 172.1 170.4 168.5 165.3 162.9 159.3 155.7 152.4 149.8 146.6 143.7 141 138.9 137.6 136.3 134.6 134.3 133 133.5 134.3 135.1 137.3 137.6 141 143.4 146.7 148.1 151.4 154.8 157.3 159 161.8 163.5 165.9 167.4 168.5 168.2 167.9 166.9 164.4 163.1 160.7 157.3
153.9 151.3 148.1 145.2 141.1 139.1 137.8 135.4 133 131.6 130.8 130 130.1 130.6 130.7 132.4 134.1 135.1 137.7 139.6 143.1 146 148.5 151.8 154.9 157.6 159.1 161.7 162.8 163.8 165.9 165.8 165.5 164.1 161.8 160 157.1 155.2 150.3 148.5 144.9 142.5 139.9 136.4 135.1 133.1 130.2 130.8 128.6 128.2 129.3 129 130.3 131.4 132.6 135.9 138.1 139.9 143.4 145.5 148.6 151.3 153.6 156.8 158.9 161.6 163* 163.7* 165.1* 164.5* 164.5 162.1 160.3 157.8 155.7 152.6 149.6 147.3 143.8 140.1 137.9 135 132.9 131.1 129.9 129.2 128.9 128.2 127.9 129 129.9 131.2 132.5 135.2 136.7 140.9 143.5 146.4 148.5 152
155.4 157.2 159 161.4 161.7 164.1 164.1 162.9 162.9 161.6 159.4 156.9 154.5 150.8 148.2 144.2 140.8 137.9 134.7 132.8 130 128.6 127.1 126.5 125.8 124.1 124.1 124.2 124.5 126.5 127.3 127.8 128.7 130.7 132.8 135.3 135.6 138.6 138.6 140.8 141.1 142.3 141.8 143.6 143.3 142.5 141.6 142.1 141.6 140.3 140.8 140.1 139.3 139.5 138.9 140.9 141.7 142.1 142.9 144.5 146.7 148.5 151.3 153.2 156.8 159.9 162.2 165.5 167.9 173.1 177 180.2 185.1 188 191.4 195.9 199 200.7 203.9 205.8 207.9 209.2 209.4 209.6 209.2 207.4 205.1 203 201.2 198.7 194.5 191.4 187.5 184.2 181.7 177.9 175.3 172.7 171 168.6
166.9 165.6 164.5 164.4 164.5 162.5 164.1 163.8 165 166.5 168.1 170 172 175.4 176.1 178.7 180.9 183.4 184.5 186.6 187.8 189.3 188.8 188 187.2 186.5 183.5 180.7 177.9 174.9 172.1 167.6 164.3 161.1 157.3 155 151.6 149.6 147.4 146.1 144.9 142.7 141.9 141.7 142.7 143.4 144.1 145.4 147.9 149.6 151.5 154.1 155.7 159.7 162.9 164.5 166.7 169.8 170.8 172.6 173.8 173.9 174.2 172.2 170.7 170.5 168.1 165.3 162.1 159.1 156.1 152 149.5 145.9 144.6 141.2 139 137.6 136.1 135.2 133.8 134 134.5 134.8 135.7 136.7 138.8 141.4 142.5 144.9 147.7 150.4 154.7 157.8 159.8 162 164.8 166.4 166.1 167.9
169.4 167.6 166.4 164.9 164 160.5 158.2 155.5 151.9 148.6 145 141.9 140.3 136.6 135.7 134 132.8 131 130.1 130.4 131.2 131.4 132.4 133.5 135.8 136.4 139.2 143.1 145.4 148.4 150 153.4 156.4 159.1 162 163 164.7 165.1 165.6 165.6 164.7 163.5 160.4 159 156.1 152.5 150.4 146.3 143.4 140.9 138.6 135.3 134.1 131.9 130 129.8 129 128.5 129 130.3 131 132.1 134.4 135.5 138.9 141.9 143.4 146.4 149.5 152.7 155.2 158.2 159.9 162.4 163.9* 164.7* 164.4* 164.8* 162.7 161.6 159.9 158.2 154.6 152.2 149.6 146.6 143.4 139.3 137.1 134.9 132.9 131.1 129.5 128.8 127.6 128.5 128.6 128.9 131.2 131.8
133.3 136 138.4 141.2 143.7 147 149.7 153.1 155.5 157.4 159.5 162.1 163.6 163.2 164.4 163.7 162.9 160.8 158.6 156.3 153.4 150.5 147.6 144.3 142.1 137.6 135 132.7 130.7 128 126.2 125.9 125.1 124.6 124.5 123.5 125.3 125.5 127.6 127.6 128.2 130.8 132.7 134.5 136.2 137.4 138.4 140.4 141.4 142.1 143 143.1 142.3 142.7 142.3 142.1 142.5 141.2 140.9 139.2 140.6 139.7 140.4 140 141.1 142.5 143.3 144.9 146.1 148.2 150.8 153 155.8 158.3 161.6 165.4 169.2 171.9 175.6 179.7 184 187.5 191.6 194.5 197.5 200.2 204.2 206.3 207.7 209.5 209.5 210.7 210.3 209.3 207 205.9 203.1 200.7 195.9 193.9
190.7 186.6 183.8 180.2 177.9 174.3 172 169.2 169 166.2 165 164.1 163.9 163.5 163.7 164.7 165.2 165.2 167.4 169 171.4 173.2 176 177.7 180.9 181.6 184.6 186.3 186.8 187.5 188.4 188.9 189 186.4 185.4 182.8 181.3 178 174.7 171.7 168 165 160.7 157.2 154.4 151.6 149.8 146.8 145 143.6 142.7 141.5 142.4 142.8 143.2 143.8 145.9 147.5 149.3 151.7 153.8 156.7 159.5 161.3 164.3 166.7 169.4 169.9 172.8 173.7 174.1 174.3 172.8 172.4 170.2 168.1 166.4 162.7 160.2 156.4 153 149.8 146.2 143.9 141.5 139.9 137.8 136.3 134.4 133.9 134.1 134.2 133.9 135.9 136.3 138.4 140 142.8 145.4 148.1
150 153.4 157.2 158.9 161.6 163.7 165.3 167.9 168.8 168 168.4 168.3 166.3 164.3 162.4 159.7 155.8 152.9 150.9 146.6 143.9 140.7 139.4 135.5 134.3 132.4 131.3 130.1 130 130.3 130.9 130.7 132.8 133.9 136.3 138.3 140.9 143.5 146.7 149.4 151.5 154 157.2 160.4 161.6 163.5 166.1 165.7 165.8 165.5 164.6 162.3 160.5 157 155.3 152.4 148.1 146.3 143.8 138.7 137.2 135.7 133.3 131 129.8 129.1 129.2 128.4 128.5 130 130.7 133.4 133.9 136.8 139 141 144.3 146.5 150.7 152.9 155.5 157.9 161.5 162.9 163.5* 164.6* 165.2* 164.8* 163.6 161 160.9 157.6 155.6 151.3 149.2 146.4 143.2 139.1 137 135.5
132.2 131.3 129.6 128 128.8 128.7 128.8 129.3 130.7 130.7 133.4 136.5 138.3 141.2 143.4 146.6 148.8 152.6 155.2 157.5 159.9 161.9 163.3 164.5 164.9 163.1 163.4 162.4 159.3 157.4 155.9 151.4 149 145.4 141.4 138.9 135.2 133.3 131.5 129.4 127.5 125.8 125.5 125.1 124.5 124.7 124.8 125.4 125.7 128.1 128.2 129.8 131.6 133.3 136 136.9 138.5 139.8 141.2 142.8 143.5 143 144.2 143.6 143.1 143.2 142.1 141.7 141 139.9 139.6 139.6 139.7 140.1 140.6 142.2 142.7 144.4 145.8 147.1 149.5 151.1 153.5 157.3 160.1 163.3 167.1 169.5 173.7 176.4 180.9 185.5 188.2 192 196 200.3 202.8 205 207.5 209
209.9 210.5 211 210.1 209.4 207.1 205.7 202.5 200.4 197.2 193 191.1 186.8 182.9 179.5 177.2 174.4 171.6 169.3 167.8 166.1 165.3 164.2 164.1 162.3 164.6 163.8 164.8 165.3 168 169.1 170.9 172.8 175.7 178 179.7 183 183.7 186.5 187.4 187.7 188.8 189.3 188.3 187.6 185.9 184.2 181.1 179.5 175.6 172.8 168.4 165.1 161 158.2 155.8 152.3 149.3 147.2 145.9 144.1 144.2 142.7 142.3 142.7 143.7 143 144.7 146.3 147.6 150.7 153.1 156.1 158.7 161.4 164.1 166.1 170 171.4 172.2 173.1 174.5 174.9 174.3 173.4 172 169.8 166.6 164.1 160.4 158.5 154.5 151.6 149.4 145 142.7 139.9 137.4 137.1 135.3
134.4 134.4 133.7 134.4 135.4 135.5 137.5 139.1 141.6 144.7 145.5 149.5 151.7 154.8 157.5 159.9 161.8 164.6 165.9 168.3 168.6 168.3 168 167.8 165.1 163.9 161.5 158.2 156.2 152.4 149.9 146.4 142.9 140.4 138.4 135.2 133.4 132.3 131.6 130.9 129.9 129.8 130.8 131.6 133.1 133.9 136.3 138.3 142.1 143 146.4 149.6 151.9 155.3 157.9 159.9 162.5 165 165.6 166.8 166.7 165.6 164.3 161.7 159.7 158.3 155.4 152.4 148.8 145.9 142.5 140.6 137.6 134.2 132.8 132.1 129.7 128.8 128.5 128.6 129.2 129.7 131 132.1 134.5 137 138.3 141.5 144.3 147.2 150 153.2 155.7 158 160.2 162.9 163.7* 164* 165* 164.7*
164.6 163.3 160.4 159.2 156.1 153.8 149.7 147.2 144.1 141.6 137.4 135.5 133.4 131.5 129.7 129 128.5 129.2 128.3 129.4 129.5 131.2 132.7 134.7 136.3 139.5 143.6 145.2 147.5 152.2 154.2 156.8 158.3 161 162.7 163.9 164.1 164.9 163.4 163.5 161.2 158.9 155.8 153.8 150.7 146.6 144.9 140.9 137.2 135.7 132.1 129.9 127.7 126.4 125.6 124.3 124.4 123.6 124.2 123.6 125.1 126.4 128 128.9 130.7 132.5 133.6 136 137.6 138.7 139.7 142 142.8 143 143.8 144.1 143.2 143.2 142.8 142.2 141.4 140.7 140.9 140.3 140.9 140.4 140.5 140.4 141.8 143.1 144.2 145.6 146.4 149.5 152.3 155.5 156.9 160.7 163 167.4
170.4 174.2 178.1 181.4 185.2 189.8 192.3 196.1 200.2 203.1 205 207.3 209.5 211.5 212 211.2 210.6 209.8 207.4 206.3 203.5 201.4 197.4 194.6 190.8 187.4 185.2 180.7 178 175.5 173.7 170.7 168.5 167.3 166.9 165.4 164.6 164.9 163.3 164.6 164.3 166.4 167.3 169 170.7 172.8 173.4 176.5 180.4 181.6 183.6 185.8 187.6 188.4 189.6 189.7 188.9 188.5 187.6 184.9 183.1 180 177.2 173.3 170.7 166.8 164.1 160 157.9 154.4 150.8 149.7 146.8 145.2 143.2 142.9 142.1 141.6 142 143.8 143.9 145.6 146.9 149.1 151.3 153.9 156.6 159.7 161.9 164.5 166.7 169.6 171.5 172.7 173.1 174.5 173.6 174.8 173 172
169.2 167.2 164.8 161.3 157.1 153.6 150.8 148.1 144.5 141.5 139.7 138 135.5 135.1 134.7 133.3 133.8 134 134.9 136 136.8 139.3 142.1 143.7 145.4 148.7 152.6 154.4 157.4 159.4 161.7 164.6 166.5 167.4 168.7 168.6 167.4 167.4 166.4 165.3 161.1 159.3 156.3 153.3 150 147.5 144.3 140.5 137.9 136 133.4 132.6 131.8 130.4 130.2 129.9 130.7 131.7 132.1 134.6 135.6 138.2 140.8 142.8 146 148.5 152.4 154.7 156.8 160.4 162 164.9 165.3 166.5 165.8 165.9 165 164.1 162.4 159.4 156.6 153.3 150.3 147.4 144.9 142.3 138.6 135.9 133.5 132.6 131.4 130 129.9 128.8 128.7 129.5 129.7 131.4 132.9 134.2
137.4 140.2 143.3 145.4 149 151 154.9 156.6 159.4 160.9 164.1 164.3* 165.8* 165.3* 165.1* 164.3 161.8 160.6 157.8 154.7 152.8 149.1 146.7 143.1 139.9 137.1 135 132.6 131.7 129.6 129.6 128.2 128.2 128.1 130.1 129 131.7 133.6 135.7 138.3 140.8 142 145.8 148.2 151.5 154.3 157.6 159.9 161.5 162.8 164.4 164.9 164.6 164.7 163.7 161 159.9 156.1 153.5 149.9 147.7 145.1 140.5 137.8 134.7 132.7 131 127.8 127.3 126.7 124.8 124.3 124.3 123.2 124.1 125.5 126.2 127.8 128.4 130.3 131.7 133.2 135.8 138 138.2 140.2 141.5 142.8 142.5 142.5 143.6 142.9 142.4 142.5 142.1 141.7 141 139.6 139.2 140.4
140.9 140.7 140.4 142.1 142.2 144.6 145.6 147.7 148.9 151.9 153 157.3 159 162.6 166.4 169.9 173.1 176 181.2 184.2 187.4 192.6 196.8 198.7 202.5 205.3 207.4 209.5 210.9 210.6 211.7 211.6 210.7 209.9 208 206.1 204.2 199.8 197.4 194.5 190.2 186.1 183.5 181 177.7 174 172.4 170.1 168.2 167.4 164.7 165.8 165.2 163.7 163.5 163.6 165.3 165.9 166.6 168.2 171.4 173.7 174.8 178.4 179.7 182.2 183.7 186.6 187.5 188.7 189.6 189.3 190.1 188.8 187 184.9 183.2 180.5 177.3 173.5 171.3 167.2 164.1 160.5 156.9 153.6 150.6 149.3 146.7 145.8 144.6 143.3 142.5 142.8 143.4 143.1 144.5 146.3 146.7 149.5
151.3 154.1 156.9 159 162 165.3 167.3 169.5 171.3 172.9 174.6 174.7 174.7 174.3 173.4 172.2 170.1 167.6 166.1 161.4 158.8 155.8 152.2 149.1 145.4 143.4 141.3 138.3 137.2 136.1 134.7 134.2 133.1 134.6 135.7 136.1 137.6 137.1 140 142.4 145.1 147.5 149.6 153.3 155.5 158.8 162 164.8 166.1 167.8 167.6 168.4 169.3 168.7 167.3 165.2 163.2 161.1 159 155 150.7 149.9 146 142.4 140.7 137.8 135.1 133.3 132.6 131.2 131.3 130 130.1 130.3 131.8 134.2 133.7 137 138.5 141.1 145.2 146.1 149.7 151.8 155.4 158.7 160.8 163.4 165 165.6 166.6 166.9 166 164.1 163.4 161.8 159.3 155.5 153.1 150.8
146.9 144.7 140.7 137.6 135.5 135.1 131.7 130.4 129.9 128.8 127.8 128.7 130 129.5 131 133.2 135.3 137.2 140.9 142.6 144.9 148.6 151.6 154.3 156.9 160.6 162.5 163.7 164.6* 165.9* 166.1* 165.5* 163.9 163.5 161.2 158 156.2 153.5 150.2 146.6 143.6 140.4 137.8 136.2 133.7 131.1 130.4 129.8 129.3 128.5 127.9 128.7 129.4 130.6 131.9 134.6 136.9 139 143 144.7 148.3 151.8 153.6 157.4 159.1 162.1 163.3 163.7 164.6 164.4 164.6 163.6 162.6 159.4 157.1 155.1 152 149.6 145.8 142.4 139.9 135.9 134.2 132.1 130 127.4 127.3 125.5 124.8 124.7 124.8 123.8 124.8 125.6 126.7 128.3 129.9 131.1 133.2 135.2
136.3 137 138.2 140.3 141.5 142.4 143.1 143.3 144.1 143.3 142.8 142.3 142.4 141.2 140.9 140.6 139.9 139.4 139.7 140.1 140.6 141.8 143.3 144.2 145.3 148.5 149.9 151.1 154.6 156.7 160.1 163.2 166.9 169.3 173.9 178 180.6 185.5 189.1 192.7 196.9 199.2 202.4 205.6 208.2 209.9 211.5 212.1 212.9 212.2 211.9 210.1 208.5 205.7 203.5 200.9 197.4 194.4 191.6 187.5 183.9 180.9 177.1 175.8 173.6 170.1 170.3 166.9 166.8 165.4 165.3 164.6 164.6 165 165.1 166.3 166.9 169.9 170.8 173.1 175.1 176.8 179 181.4 183.7 185.2 187.4 188.9 189.7 189.6 189.9 189.9 188.6 186.4 184.2 182.3 177.9 176.1 171.8 168.6
165.2 162.3 157.7 155.7 153.3 149.5 148 147 144.3 143.8 142.4 142.3 141.1 142.6 144.5 145.5 145.8 148.2 149.8 152.3 154.4 158.2 159.9 163.6 165.3 168.7 170 171.4 173.2 174.6 175.5 175.4 174 174.2 171.9 169.8 166.8 164.9 161.2 157.3 154.8 151.7 148.3 145.3 143 139.7 138.8 136.4 134.7 134.7 134.8 134.4 133.4 134.2 136 137.1 138.9 141 142 146.2 147.5 151 153.3 156.8 160 162.2 163.8 166.2 167.7 168.6 169.7 168.8 169 167 166.2 164.2 161.4 159 156.2 152.3 149.3 145.4 142.6 140.9 136.7 136.4 134.2 132 131.4 130.3 131 130.1 131.6 131.7 132.4 135 136.7 138.9 141.7 143.5
145.8 149.4 152.6 155.4 157.6 160.7 162 164.6 166.2 166.9 167.3 165.9 165.7 164.4 162.5 160.1 157.8 155.2 152.2 148.6 145.4 142.7 138.9 137.6 134.6 133.3 131.5 130.3 130.1 129.6 129.2 128.7 129.5 130.8 132.3 134 135.9 139.4 140.5 145.5 147.1 150.1 152 155.9 158.6 161.2 161.8 164* 166.2* 166* 166.6* 165.7 164.8 162.2 160.8 158 154.1 152.3 148.7 146.1 142.9 139.2 138.1 134.9 133 130.2 129.9 129.1 128.8 127.6 129.1 128.3 130.3 131.6 133.4 134.5 137.6 138.8 143 145.5 148.8 151.6 153.4 157.7 159.6 162.1 162.2 165.1 165.1 165 165.4 164.3 163.7 161.7 158.1 155.7 152.7 149.3 145.6 142.5
139.1 136.4 134.4 132.3 128.4 127.1 126.1 125.6 124.7 124.9 124.2 123.9 125.3 124.5 126.4 128 129.6 130.7 133.1 134.2 135.4 137.5 139.5 140.6 142 142.7 143.5 143.8 142.4 143.1 143.4 142.1 142.4 141.2 141.5 140.2 141 139.5 139.9 139.7 142.3 142 142.3 144.2 145.7 147.9 149 151.5 154.5 156.7 160.3 163.9 166.5 169.6 172.9 174.5 180.1 183.1 187 190.8 195.4 198.1 202.4 204.6 207 209.8 210.8 212 213 213.8 212 212.4 210.5 208.6 205.4 203.2 200.8 197.1 193.8 190.4 186.8 183.4 180.6 178 175.2 171.6 169.8 168.6 167.5 165.7 165.4 164 165 165 164.8 166 166.2 167.3 169.3 171.5
173.2 175.6 177.3 180 182.7 184.6 185.9 188 189.5 189.8 190.4 190.2 190 188.6 187.2 184.6 182.3 178.9 175.7 171.9 169.3 166 162.6 158.8 155.8 152.8 149.7 148 146.1 144.8 143.2 144 142.7 142.2 143.2 143.5 144.8 145.7 148.3 149.7 152 154.7 157 160.4 162.4 165.6 167.5 169.3 172 173.5 174.8 175 174.8 175.4 174.6 172.4 170.5 167.4 165.5 161.8 159.3 156.6 152.5 149.3 146.1 143.4 140.8 139.5 136.9 136.2 135.2 134.1 133.8 133.9 134.1 136 135.6 137.9 140.4 141.5 145.2 146.6 149.9 153.2 156.1 158.2 161.5 162.8 165.9 166.7 168.5 168.9 169.5 169.5 169.1 167.8 166 163.5 160.3 158.4
154.5 151.2 147.4 144.7 142 139.5 136.3 135 133 131.9 130.9 130.5 130.5 130.9 130.6 132.1 133.3 136.2 137.2 139.4 141.7 144 147.9 149.4 152.4 155.9 158 161.6 163.9 164.8 165.5 167.8 168.1 166.9 166.3 164.5 162.5 160.2 156.7 155.5 152 148.8 145.7 142.8 139.9 138.4 134.4 132.5 131.6 129.5 129.8 128.9 127.8 129 129.5 132 132 134.6 136.1 138.8 140.8 144.7 147.3 149.4 153.4 155.9 157.9 160.1 162.7 164.5 165.2* 166.1* 166.7* 164.9 165.5 163.5 160.6 158.9 155.1 153.3 151 147.6 144.3 140.6 139.1 135.6 133.3 131.2 130.2 128.6 128.7 128 128 129 130.4 130.9 132.1 134.1 136.8 138.2
141.7 -0.7 -0.2 0.7 -0 0.6 0.2 -0.5 0.6 -0.7 -0.5 0.1 -0.1 0.6 0.8 0.5 0 0.2 0.3 0.4 -0.3 0.6 -0.2 0.3 -0.6 0.1 -0.5 -0 -1.4 -0.4 -0.5 0.6 -0.7 0.3 -0.7 0.5 0.8 -0 -0 -0.2 -0.3 -0.7 0.5 0.7 0.5 -1 -0.3 0.2 0 0.1 -1.4 -0 -0.4 0.4 0.6 0.6 -0.3 0.3 0.3 -0.7 -0.7 -0.4 0.5 0.6 -0.6 -0.3 -0.2 0.5 0.5 0.3 -0.6 0.1 -0.7 0 -1.6 -0.5 0.4 0.6 -0 -0.9 0.2 0.3 -0.2 -0.7 -0.4 0.8 -0.4 0.1 -0.3 0.1 -0 -1.3 -0.1 -0.6 1 0.7 0.7 -0.7 -0 -0.2
-0.2 0.5 -0.3 -0.2 0.4 -0.4 -0.2 -1 -0 0.3 -0.2 -0.1 0.1 0 0.2 -0.9 -0.4 0.4 -0.4 -0.2 -0.3 0.4 -0.1 0.8 -0.2 -0.1 0.7 0.5 -1 0.1 -0.1 -0.7 -0 0.7 -0.8 0.2 -0 1.5 1.3 -0.4 -0.2 0.2 -0.8 0.3 -0 -0.1 0.2 1.3 -0.2 -0 -0.8 -0.4 0.2 -0.1 -0.1 -0.2 -0.4 -0.5 0.3 0 -0.7 0.4 0.4 -0 -0.1 0.8 -0.6 0.2 0.5 -0.7 -0.4 0.2 -0.2 -0.6 -0.3 -0.5 -0 -0.4 0.2 -0.5 -0.1 0.1 0.3 -0.6 -0.3 -0.3 0.6 0.2 -0.3 -0 0.1 -0.1 0.7 -0.9 1 0.7 0.4 -0.2 -0.8 0.4
0.9 0.3 0.7 0.1 0.5 0.2 -0.2 -0.6 -0.3 0.3 0.3 0.2 0.1 0.4 0.2 0.2 -0.2 0.1 -0.1 -0.4 0.1 -0.6 -0.2 -0.8 -0.5 0.6 0.9 0.2 -0.2 -1.1 -0.2 0.2 -0 -0.3 0.3 -0.3 0.1 -0.2 -0.2 0.9 0.7 0.4 -0.5 0.4 0.2 0.3 0.6 -0.6 0.2 0.1
