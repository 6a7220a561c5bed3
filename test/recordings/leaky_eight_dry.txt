0.6 0.7 0 -0.4 -0.5 0 -0.5 -0.7 0.1 0.1 0.3 -0.5 0 -0 -0.8 0.3 0.2 1.2 0.1 -0.1 0.6 0.1 0.5 -0.2 0.1 0.5 0.3 0.1 -0.5 0.2 0 0.4 0.1 0.5 -0 0.1 0.3 -0.5 -0.2 -0.3 1 -0 0.3 0.3 -0.1 -0.8 0.5 -0.2 0.4 -0.7 -0.2 0.6 0.7 -0.7 -0.7 -0 0.4 0.1 0.2 -0.5 0.3 0.6 -0.2 -0.7 -0.4 0.4 -0.9 -0 -0.5 -0.1 -0.1 0 0.8 0.2 0.7 -0.1 -0.2 0.2 -1.4 -0 0.1 -0.6 0.2 -0.3 -1.2 -0.1 -0.5 -0.3 -0.1 0.6 0.1 -0 0.2 -0.9 0.6 -0.5 0.2 -0.6 -0.5 -0.2
0.9 0.3 -0.3 -0.1 -0.6 -0 -0.3 0.4 -0.7 -0.2 -0.4 -0.4 0.4 0.1 0.3 0.6 0.6 -0.7 0.3 -0.9 -0 1 -0.1 -0.2 0.1 0 0 -0.4 0.5 0.4 -0.1 0.2 0.3 0.5 0.2 0.3 -0.1 -0.5 -0.2 0.5 0.5 0.1 -0.3 0.2 0.8 0.7 -0.3 -0 -0.7 -0.6 0.1 0 0.5 0.6 0.4 0.7 -0.3 -0.6 0.3 1.3 0.2 -0.6 0.1 0.7 -0.5 0.4 -0.3 0.6 0.4 0.2 1 -0.2 -0.3 0.9 -0.4 1.1 -0 -0.5 -0 0.1 0.1 -0.1 0.5 -1.2 -0.3 -0.1 0.9 -1 -0.2 -0.6 -0.3 0.3 0.2 0.7 -0.3 0.1 0.6 0.5 -0.2 0.6
-0.5 0.9 0.1 -0.1 0.1 0.4 0.9 -0.1 -0.2 0.3 -0.4 -0.8 0.4 -0.2 0.6 -0.5 -1.4 0.1 0.1 0.8 0.3 0.2 0.3 -0.2 0 -0.7 0.3 -0.4 -0.2 0.3 0.5 -0.5 1 -0.3 0.4 0.5 0.1 0.1 0.9 0.4 0.2 -0.9 -0.4 0.6 0.1 -0.5 -0.3 -0.2 0.3 0.2 677.2 664 652.8 640.4 629 618.9 607.3 596.7 586.5 576.5 567.9 558.6 549.3 540.4 532.5 523.9 516.4 508.9 501.6 495.5 488.9 482.3 474.6 470.6 464.4 458.5 453.5 449 444.2 439.3 434.4 429.9 426 421.2 416.6 412.5 408.5 404.5 401.2 394.9 391.3 386.4 381.8 377.3 372.1 366 360.1 353.9 348.5 342.9
335.7 329.5 322.8 315.8 309.2 301.6 294.3 287.2 281.5 274.2 267.7 262 255.2 250.8 244.7 239 234.1 230.4 225.1 221.5 218.2 214.9 211.8 209.2 206.3 204.1 202.7 200.4 198.1 197.6 194.3 193.9 192.9 191.8 190.1 188.7 188 186.4 185.6 182.8 183.3 181.7 181.6 180.6 179.8 178.6 178.5 177.8 177.9 177.7 177.5 179.3 179.2 178.6 181 181.1 183 184.4 186.2 188.5 190.3 191.9 194.9 197.6 200.9 202.7 205.2 208.7 212.4 214.8 218.2 222.1 225 228.3 230.8 233.5 236.3 238.6 240.3 242.1 243.1 243.5 243.3 241.9 240.5 239.7 237 234.4 230.6 227.6 223.7 219.7 215.8 211.4 208.3 205 200.5 197.5 193.8 192
190.1 186.5 185.4 184.8 182.9 181.9 180.3 181.1 181.8 182.7 183.2 183.8 185.2 186.3 188.5 191.5 192.9 194.2 197.3 197.4 200.1 200.3 201.2 201.4 200.7 200.2 198.1 195.9 193.2 189.8 186.9 184.3 180.5 177 174 169.3 165.8 161.7 159.3 157.9 154.9 152.8 151.7 149.6 149.5 149.1 148.8 150.9 151.9 152.7 154.6 155.9 158.8 161.4 164.3 166.8 168.8 171 172.9 175 177.2 178.4 178.8 179.7 178.7 177.4 175.7 173.8 170.7 167.8 165.3 161.6 158.3 155.7 151.8 149.5 146.1 144.4 141.8 139 139.2 137.6 136.2 137.1 137.4 137.4 138.8 140.9 143.1 145.1 147.5 150.1 151 154.7 157.9 159.2 163.4 165.8 166.8 168.5
169.1 170 169.8 169 167.1 165.9 163.2 161.1 157.8 153.8 150.6 148.1 144.8 142.4 139.9 137.3 134.5 133.2 133 131.5 132.2 131.7 132.5 132.7 134.4 134.6 137.9 140.6 142.4 145.2 148.4 151.4 153.8 157.3 158.7 162.4 163 164.7 166.6 165.8 165.1 165.1 163.1 161.1 158.9 156.1 153 149.8 148 143.8 141.6 137.7 136.3 133.3 132 131.2 129.7 128.5 129.1 129.6 130.6 131 132.8 134.8 136.1 139.3 141.6 145.1 147.8 150.7 152.4 156.3 158.7 160.5 162.5 163.3* 164.7* 165* 164.4 162.7 162.2 159.6 156.1 153.7 149.9 147.6 144.9 142.1 138.5 135.2 133.8 132.6 130.5 130 129.1 129.2 128.8 128.7 130.1 132.5
132.6 134 138.3 140 142.3 145.2 147.7 151.7 154.3 156.5 158.9 160.8 163 163.3 164.4 163 162.2 160.8 158.7 156.4 154.1 151 146.5 144.3 140.3 137.7 133.7 130.4 128.6 126.1 123.6 122.1 120.7 119.6 117.7 117.3 117.6 117.5 117.2 116.8 118.8 118.4 118.6 120.5 120.8 121.3 121.7 122 121.6 122.5 123 123.4 123.6 123.2 123.9 124.5 125.3 125.8 126.3 127.7 129.9 131.3 133.3 134.1 137 140 141.2 144.4 147.1 151.6 154.2 157.3 161.3 164.9 169.2 173.3 177.2 181 185.4 189.5 193.7 196.1 200.9 204.2 207.3 209.8 212.1 214.1 215.1 215.6 215 214.3 213.3 211 209.4 206.5 203.1 199.7 197 193.5
191.3 187.3 183.2 180.3 177.2 174.9 172.9 171.3 169.6 169.3 168.1 168.1 166.1 167.2 167.2 167.4 169.3 170.1 172.7 176 177.4 179.8 181.8 182.6 185.6 187.3 189 189.4 189.6 191.9 191.1 189.9 188.1 186.5 183.4 181.6 178.1 174.6 170.9 167.5 164.1 160.4 157.8 154.5 151.7 149 148.1 146.6 145.2 143.2 143.6 144.3 144.3 145.8 146.1 148.3 150 150.7 154.1 156.8 159.2 161.8 165.6 167.3 170 170.9 172.1 174 175 174.5 174.5 173.5 171.2 169.2 166.3 164.3 161.5 157.6 153.8 150.4 147.6 145.3 141.8 140.7 137.5 136.6 136.2 135.8 134.3 135 136.4 136.6 136.2 139.1 142.1 142.6 146.1 147.3 151.9 153.6
157.2 160 160.6 163.5 166.2 166.6 168.2 168 168.8 166.9 165.2 164 161.9 158.4 155.7 152.6 148.9 145.4 143.3 140.1 137.1 136 134 132.4 131 130.7 130.9 131 130.9 131.9 133.9 135.5 137.9 139.3 142.9 146.1 148.6 151.1 154.4 156.1 159 162.5 162.5 164.1 165.9 165.4 165.1 163.9 163.8 160.6 158.4 154.9 153.2 149.7 146.8 144.2 140.6 137.2 134.9 133.4 132.3 129.8 129.4 129 129.2 128.8 130.1 131.4 132.5 134.3 136.8 139.2 142.2 143.9 148 150.2 152.7 155.7 157.9 160.6 163 162.6* 163.9* 165* 164 163.5 160.8 159.4 155.6 153.7 151.5 148.6 145.7 141.9 138.6 136.2 133.1 132.8 131.1 128.9
129.5 127.6 128.5 128.2 128.6 130.9 131.7 134.8 136 139 141.4 144.6 147.2 150.9 153.6 156.1 158.4 161.5 161.8 163 164.2 163.7 162.2 161.7 159.7 157.1 154.9 151.2 148.4 144.6 142.5 138.2 135.3 132.2 129.7 126.7 125 122.8 120 120 118.2 118.5 117.7 117.1 116 116.3 117.1 117.9 118 120.2 120 120.3 120.4 121.2 121.6 121.9 122.4 123.1 122.1 123.5 124.3 123.5 124.7 125.4 125.9 128 128.6 130.7 132 133.5 135.8 137.7 139.5 143.7 146 149.4 151 155.7 159.1 162.2 164.9 169.9 173.5 177.8 182 185.7 190.1 194.2 198.8 201.6 206.2 207.5 210.6 213.5 213.7 215.9 216.2 215.6 215.1 214.7
211.9 210 207.4 204.7 199.8 196.7 193.2 190.3 187.3 184.1 180.5 178.6 175.4 173.6 171 170.4 168.6 168.4 167.5 167.7 166.7 166.8 168.6 169.5 170.5 171.8 174.8 175.5 178.5 181.5 183 185.4 187.3 188.9 190.4 191 190.8 190.2 190 188.5 187.2 185.4 182.4 178.6 175.8 172.2 168.4 165.7 161.9 158.5 154.6 151.2 149.7 148.6 146.2 145.1 144.2 144 143.7 144.8 144.6 145.6 147.9 149.3 151.4 153.6 155.8 158.6 161.4 163.8 165.4 169.4 170.6 172.3 173.7 174.4 174.6 174.7 174.4 172.4 170.8 167.5 165.9 161.9 159.6 155.6 152.4 148.8 145.8 143.6 140.8 139 138 135.7 135 134.6 134.2 134.7 135.5 136.9
137.4 139.4 141.5 144.5 146 149.3 152.4 155.2 157.4 159.8 161.9 164.6 166.5 167.1 168.9 168.7 168 166.8 165.7 163.3 161.2 157.9 155.6 151.1 148.2 146.5 143.2 140.7 137 135.7 134.1 132.7 131.2 131.5 130.8 130.1 132.6 132.5 134.5 135.2 137.2 140.5 143.1 145.1 148.4 150.6 153.1 157.4 158.9 162 164 165 166.5 166.2 165.8 164.7 163.5 161.5 158.5 156.2 153 151.5 147.6 143.5 141.2 137.3 135.8 134.6 132 131.2 129.4 129.3 129.1 128 129.4 131.7 131.8 134.6 136.9 138.4 141.6 144 146.5 150 152.9 155 157.8 159.6 162 163.6* 164* 163.9* 164.9* 164.4 161.9 160.4 157.7 154 153.5 149.5
145.5 143.8 140.6 138.2 135.4 133.2 131.9 129.7 129 127.9 127.6 128.5 129.2 129.3 131.7 133.8 134.7 137.6 141.2 142.7 146.4 149.5 152.1 154.9 157.6 159.8 161.6 162.2 163.9 163.7 164.5 163.9 161.9 158.2 157.3 154 150.3 146.9 144.6 140.3 137.3 134.2 131.7 127.2 126.7 123.6 122 121.1 119.7 117.4 118.1 117.3 116.7 116.9 116.6 118.1 118.9 118.3 119 119.1 120 120.3 121.3 122.6 122.6 122.9 122.2 123.4 123 123.3 124.6 124.8 126.8 126.6 127.4 129.2 129.7 132.3 134.6 135.8 137.9 141.1 142.7 146.3 148.8 152.3 155.1 159.2 162.8 167.1 169.9 174.3 177.2 181.8 186.4 189.7 194.3 197.8 202.1 205.5
208 211.2 212.8 214.9 216.2 216.8 216.8 216.7 214.3 212.8 209.8 208.5 204.5 201.5 198.2 195.1 191.3 187.8 184.7 181.4 178.7 175.6 173.6 171.4 170.8 169.7 168.5 167.5 166.6 167.1 166.4 166.6 168.3 171 172 174.5 175.4 178.5 181 182.9 184.7 187 188 190.5 190 190.8 191.2 190.4 190.6 188.5 185.8 184.5 181.4 177.3 174.9 171.2 166.8 163.2 160.2 157.5 154.8 152.1 148.9 146.3 144.9 145.4 144.5 144.2 143.7 144.2 145.2 146.4 147.8 149.2 151.1 154.2 156.6 160 161.5 163.7 166.2 169.5 172.3 173 174 175.3 176 175.4 174.3 172.8 170.1 167.9 165.2 162.9 157.6 155.2 152.3 148.9 146 143.2
140.4 139.1 137.8 135.7 135.3 135.1 134.1 134.7 134.7 137.2 138.7 139.6 142.7 144.5 145.8 149.7 152.4 155.3 158.2 160.3 163.5 165.2 167.7 167.9 167.4 169.8 168.7 166.5 165.5 163.4 161.8 158.2 156.1 152.1 149.6 145.7 142.4 140.6 137.7 135.9 133 131.9 131.2 131.8 130.8 129.9 129.7 133.1 133.7 134.6 137.7 140 143.2 144.9 147.5 151 152.9 156.1 158.4 161 162.6 164 165.2 166.4 166.1 165.3 164.3 162.6 160.2 158.4 154.6 151.6 148 145.7 142.9 137.9 137.2 134 132.8 131.1 129.4 128.6 128.8 130.3 128.8 130.1 131.4 133 135.6 138.3 139.8 142.7 145.2 149.1 151.2 154.5 156.7 159.9 161.4 162.7
165.3* 164* 165.1* 164.4 163 162.9 160 157.1 154.1 151.7 148.4 145.2 141.9 140.2 136.9 134.3 131.8 130.4 129.9 128.4 128.7 128.2 128.8 129.5 130.2 131.8 133.7 136.3 139.6 141.5 143.2 147.9 149.7 152.3 155.5 157.9 160.3 162 163.3 164.8 165.2 164 163.7 161.8 159.9 156.9 154 151.1 146.9 144 140 137.7 134.2 131.4 128.3 125.7 124.4 122 120.6 119.4 118.7 117.8 116.8 116.6 117.6 117.1 117.4 117.6 119 119.3 119.3 119.3 121.6 120.9 121 121.7 121.7 122.5 122.6 122.6 123.9 123.6 123.7 125.6 126 126.8 127.7 129.6 131.3 133.2 135.2 138.3 140.6 142.8 145.8 148.2 150.8 155 158.8 161.3
165 168.8 172.4 177.4 180.7 186 190.2 193.4 197.3 200.6 204.9 207.7 209.7 212.3 214.9 215.8 217 217.2 217.4 215.7 214.7 212.8 210.4 206.8 204 201.7 196.9 193.2 190.1 186 183 180.2 177.5 175.7 172.5 171.2 170.1 168.8 168.2 168.3 166.3 166.5 167.2 168 169.2 171.1 173.5 175.7 176.5 177.7 181.8 183.2 185 187.7 188.7 190 190.6 191.9 191.8 190.3 189.3 188.6 185.5 183 179.9 176.9 174 170.1 167 163.3 158.6 156.5 153.6 150.2 149.2 147 145.3 144.8 144.4 143.9 143.4 144.1 146.2 145.6 147.9 149.7 152.6 154.5 156.9 159.3 162.7 164.8 167.2 169.7 171.9 173.3 174.6 175.6 175.1 174.9
174.1 173 170.9 168 165 162.2 159 156.4 153 149.5 145.9 143.1 141.3 139.5 137.6 135.9 135.4 133.6 134.9 135.3 135.2 136.2 137.4 139.6 140.7 143.2 146.2 148 151.8 154.6 157.2 159.6 163.3 164.3 166.5 168.2 168.7 169.6 168.8 168.1 166.6 165.1 162.1 160.2 157.4 153.2 149.8 146.7 144 141.8 138.9 137.5 135.4 132.2 131.6 130.9 131.4 131 131.4 131.3 133.8 133.8 136.2 137.8 140.3 143.5 145.7 149.4 152.3 154.9 157.9 160.7 162.8 163.5 165.7 166.6 166.2 165.9 165.8 164 161.8 160.1 157.1 154.6 150.4 148 143.4 141.1 139.5 135.7 133.9 132 131 130.4 130 128.9 129.2 130 131.1 131.7
134.2 134.8 137.9 139.6 142.8 145.5 149.8 152.7 155.1 157.4 158.8 161 163.6* 165* 165.5* 164.9* 164.4 163.9 163.1 160.3 157.4 154.5 151.8 148.6 144.7 143.1 139.7 137.1 134.3 133.1 131.4 129.3 129.3 128 127.3 129 128.8 130.1 131.4 133.6 135.6 138.3 141.1 144.5 146.8 149.8 152.7 155.6 158.2 160.2 161.4 162.9 164.4 164.4 164.1 163.2 161.6 160.6 158 154.2 151.8 148.4 144.8 142.1 138.4 135.1 131.6 129.7 126.9 124.7 122.3 121.8 118.2 118 117.1 116.7 116.5 116.7 116.9 117.4 118.4 118.5 118.8 119.2 120 120.7 120.5 122.1 121.6 122.4 121.1 122.7 122.7 124 124.2 124.4 125.3 125.6 126.3 128.4
128.6 130.5 131.9 133.9 136.2 139.2 140.8 144.3 145.9 149.4 152.5 156.6 160.3 162.1 167 171.7 174.8 179.7 183.5 187.1 190.4 194.7 199.6 202 205.3 208.7 212.2 213.9 214.8 216.5 217.8 218.1 217.8 216.2 214.6 211.7 209.4 206.1 203.6 200.5 196.8 192.8 190.1 186.9 183.8 179.2 176.3 174.6 173.3 171.8 170.3 168.9 167.9 167 166.5 166.5 169 168.2 169.7 171.2 173 174.5 177 179.8 180.7 182.9 184.8 187 188.2 190.3 191.4 192.2 192.2 190.9 190.1 188 186.4 183.9 181.2 177.7 173.8 171.3 167.2 163 159.5 157.5 153.3 151.9 150 147.6 146.2 145 143.7 143.7 142.6 144.2 145 145.9 147.8 149
150.3 154.1 156 158.2 160.9 163.7 166.5 168.2 171.1 172.6 174.5 175 175.9 175 174.9 173.4 172.3 169.7 167.4 163.8 160.6 157.6 153.8 151 148.6 144.6 142.2 140.3 139.1 137.8 135.3 134.6 134.5 134 133.7 135.8 136.8 138.2 140.2 142.2 144.1 147.4 149.8 152.7 154.9 158.3 160.9 162.9 165 166.9 168.4 168.8 168.7 168.9 167.3 166.6 164 161.9 159.8 155.2 152.5 149.7 146.8 143.4 140.5 138.1 135.7 134.3 132.4 131.6 130.9 130.9 130.3 130.8 132 131.9 134.5 135.9 139 140.9 143.2 147 149.1 151.9 155.4 156.9 160.3 162.9 163.7 166.1 166.3 166.4 165.5 166.1 164.6 161.9 159.9 156 154.1 151.1
147.4 144.4 141.7 138.6 135.6 134.6 132.9 131.3 130.3 129.8 128.8 127.5 129.5 130.1 131 133.4 134.6 136.8 141 142.4 145.5 148.6 151.6 154.1 157.1 159.3 161.3 163.2 164.9* 165.7* 165.8* 164.5* 164.2 163.1 160.7 158.7 155.8 153.4 148.6 146.7 144.1 141 137.7 135.3 133.1 131.7 130.5 128.8 129 128.5 127.4 128.7 129.8 130.8 132.8 134.7 137 139.4 142.5 144.9 148.4 150.2 154 156.4 158.9 161.3 162.6 162.5 164 164.7 164.2 163 161.2 159.7 156.8 153.4 150.3 147.8 144 140.7 137.3 134.2 130.9 128 125.6 123.5 123 121 119.4 118.3 116.8 117.5 116 117.4 116.8 116.6 118.4 117.7 118.6 119.2
119.1 120.5 120.1 121.1 121 122.7 122.2 123.2 122.6 123.4 124 124.3 124.8 126.3 127 128 129.7 129.5 132.1 134.7 136.4 138.8 140.7 143.9 147.7 149.8 152.6 156.3 160.4 163.1 166.3 171.1 174.8 179 182.2 186.5 191 195.3 199.8 203.2 206.5 209.5 212.3 214.4 216.2 216.9 217.6 218.7 217.1 216.4 215 213.2 210.4 207.7 204.4 201.1 197.8 196.1 190.4 188.8 183.7 181.3 178.4 176.2 173.6 171.4 170.1 169.1 167.4 167.3 167 166.2 166.6 168.3 168.5 170 171.6 173.4 176 178 181.1 182.1 184.6 186.1 188.7 189 190.5 191.5 193.2 192.7 191.8 189.5 187 185.7 183.3 179.4 177.4 174 168.6 165.7
162.3 159 155.9 153.2 150.5 149.8 146.5 144.7 144.9 144.2 142.9 143.1 143.6 143.8 145.5 147.9 148.9 151.6 153.9 156.3 159.5 162 165.2 167.3 169.2 172.4 173.4 174.9 175.6 175.6 175.1 175.4 173.1 171.5 169.8 167.2 163.8 161.6 157.3 155.3 151.6 147.9 144.8 142.9 139.3 138.5 137 136.3 135.5 134.5 134.6 134.2 135.7 136.2 137.4 140.8 142.9 144.3 147.1 150.9 151.9 156.1 158 161.1 163.2 166.2 167.8 168.4 169.8 170 169.9 167.8 167.3 165 162.8 159.2 158.1 153.9 151 146.9 144.4 141.8 139.1 136.2 134.9 132.9 132.3 130.5 131.2 130 130.3 131.7 132.9 134.2 135.5 137.7 139.8 143.4 144.7 147.9
150.8 154.5 156.3 160 161.1 163 165.6 166.6 166.7 167.5 165.9 164.7 163.1 161.7 158.4 156.6 153.3 150.1 146.9 144 140.7 136.7 135.6 133.4 131.2 129.5 129.7 128.6 128.9 128.8 130 130.3 132.3 133.9 135.7 138.2 141 142.3 145.6 149.5 152.4 155.4 158.1 159.8 163 164.4 165.3* 165.7* 165.5* 165 164.4 162.7 161 158.2 155.1 153 148.6 145.5 143.3 140 136.8 134.4 133.1 132 130.7 129 128.4 127.9 129.4 129 129.8 131.7 133.6 135 137.9 139.2 142.8 145.7 148.6 151.7 154.3 157.2 158.3 161.1 163.5 163.8 164.6 166.1 164.6 163.7 162.1 160.7 157.1 153.9 151.3 148.5 143.5 141 137.5 134.6
131.9 129 125.6 124.1 122.3 120.8 120.1 118.3 117.4 117.1 116.8 117.1 116 116.4 117.4 118.4 118.4 119.1 120.4 120.1 120.7 120.9 121.8 121.9 121.9 122.7 122.9 122.8 123.8 125 124.1 124.9 126.3 127.4 128.9 130.2 132 134.3 136.4 137 140.7 143.1 146.1 148.9 152.1 155 158.1 161.9 166 169.4 173.2 177.9 181.7 184.9 189 193.3 197.5 201.5 203.7 208.5 210.8 213.4 215.8 217.1 218.1 219 219.1 217.3 215.9 214.5 213 210.1 207.3 203.9 200.4 197.6 193.8 190.4 187.2 184.4 181.7 177.7 176.2 173.5 171.8 170.8 168.8 168 167.8 167.3 167.9 167.7 168.2 169.1 170.9 171.3 174.7 176.2 177.9 180.5
182.9 184.2 187.2 187.5 190.7 191 192 192 191.6 191.6 189.3 187.9 186 182.5 180.4 176.3 173.8 169.6 166.9 162.7 158.9 156.8 154.1 151.4 148 146.4 145.9 144.7 143.6 143.3 143.5 142.8 144.1 145.2 147.9 149 150.2 153.5 155.9 158.3 160.6 163.5 166.7 168.8 171.5 173.7 174.3 174.7 175.5 175.9 175.7 174.1 172.5 170.5 168.5 165.4 161.8 158.4 155.4 151.9 148.6 146.6 143.5 140.5 139.1 136.7 135.4 134.2 133.9 134 134.6 135 136.1 137.3 138.7 141.5 142.6 145.1 149.3 151.2 154 158.1 158.9 162.9 164.4 166.3 167.4 169 170 169.7 168.9 168.3 167.1 164.4 161.8 159 156.4 152.8 150.6 146.5
144.3 140.9 138.8 135.6 134.2 132.3 131.2 130.9 130 131.5 131.7 132.1 132.8 134 135.3 138.7 140.1 143.3 145.8 149 152.8 154.7 157.5 160.6 162.1 163.3 165.4 166.6 166.8 167.5 166.9 164.6 163.4 161.3 158.4 155.5 153 149.5 147.4 143.5 140.6 138.1 135.7 133.3 132.1 130.9 129.7 129.3 128.3 128.9 129.8 130.5 132.6 133.9 135.7 137.7 140.4 143.2 147 148.6 152.6 154.8 158.4 160.6 161.8 164.1 164.5* 166.3* 166.1* 165.2* 164.8 163.6 162.6 159.5 156.6 153.4 149.3 146.5 143 140.7 139 136.6 133.9 131.7 130.8 130.5 128.7 129 129 128.4 129.6 130.3 132.5 133.9 135.9 139.1 141.4 144.1 147.6 150.3
153.6 156.7 157.8 160.9 161.7 164.5 165.9 164.9 165.8 164.8 163.3 160.2 158.5 156.1 153.3 150.1 147.1 143.3 139.8 136.1 133.1 130.5 129.1 125.4 123.5 122.3 120.8 119.4 118.2 118.2 116.6 117.4 117.4 116.9 116.8 117.2 118.1 117.5 119.6 119.1 119.4 120.8 121 120.9 122.3 121.4 122 121.8 123.9 123.7 123.3 124.9 125.2 126 127.5 127.9 130.5 132.1 134.7 135.6 137.6 140.2 143 146.6 150.2 152.4 155.6 158.1 161.5 165.3 170 174.1 177.4 180.8 185.9 189.5 193.2 196.7 200.3 205.5 207.8 211.1 213.8 216.1 218.4 218.3 219.6 218.6 217.8 217.4 214.9 213 210.9 208.7 205.1 201 198.4 194.6 191.2 187.7
184.7 182 179.1 176.3 173.7 171.4 171.6 170.2 167.6 167.7 167.3 167 167.3 167.6 169.5 170.2 172.1 173.5 175.4 177.1 180.2 180.9 184.6 185.9 188 189.3 189.9 191.3 192.5 192 192 190.3 188.3 187.2 184.6 181.6 179.6 174.6 172.1 168.3 165.6 161.6 158.4 155.4 152.6 150 147.9 146.7 146.1 143.6 143.7 142.8 144.4 144.9 145 146.9 147.9 149.1 152.7 153.4 156.2 159.9 162.5 165 167 169.2 171.1 174.1 175.1 176.9 176.4 176.4 175.1 174 172.7 169.9 168.3 165.4 161.2 158.9 155.4 152.2 148.8 146.6 143.4 141.3 139.1 136.9 135.3 135.8 135.3 134.2 134.9 135.6 136.7 137.7 138.8 141.1 142.8 145.6
147.7 -0.8 -0.4 -0.8 0.2 0.3 0.2 -0.4 -0 -0.6 0.2 0.3 1 -0.5 -0.1 -0.1 1.2 0.1 0.2 -0.7 -0.1 1.1 0.7 0.3 -0.2 -0.4 0.1 -0.3 1.1 -0.3 -0.2 0.4 0.1 -0.4 -0.7 -0.4 0.8 -0.3 -0.1 0.5 0.8 0.4 0.2 -0.3 -0.5 0.1 -0 0.1 -1 -0.7 0.4 0.7 0.1 -0.6 0.3 -0.4 -0.1 -0.1 0.4 0.5 0.3 -0.5 0.5 -0.2 -0.7 0.5 0.9 -0.5 -0.2 -0.3 -0.2 0.6 0.4 0.1 0.1 -0.4 -0.3 -0.3 0.3 0.3 -0.2 0.4 -0.4 1 -0.5 -0.3 -0 0.4 0.1 -0.4 0.3 0.4 -0.6 -1.1 0.3 -0.5 0.5 0.9 0.6 0.2
0.4 -0.1 -0.4 -0.1 -0.2 0.1 -0.6 -0.5 0 0.1 0 0.5 -0.7 0.3 -0.1 -0 0.5 0.1 0.4 0.8 -0 -0.9 -0.3 -0.2 0.1 -0.4 0.1 0.1 -1 0.8 -0.3 -0.7 -0.4 0.4 1.6 -1 -0.3 0.6 -0.3 0 -0.2 -0 0.1 -0.5 -0.5 -0.7 0.1 1.2 0.6 -0 0.6 0.3 -0.2 -0.3 0.1 -0.4 -0 0.2 -0.6 -0.6 -0.1 -0.4 -0 0.2 0.2 0.3 0 0.1 -0.1 0 -0 -0 -0.2 0.2 0.4 0.7 0.8 0.4 -0.3 -0.6 -0.8 -0.2 0.1 0.5 0 0 -0.6 0.3 0.9 -0.2 1.1 0.4 -0.4 0.3 0.1 0.2 -0.6 0.2 0.4 -0.6
0.2 0.6 0.2 -0.3 -0.1 0.4 0.3 -0 -0.3 -0.4 -0.1 -0.6 0.2 1 -0.1 -0 0.1 0.3 -0.1 0.3 -0.4 -0.5 -0.3 0.2 -0.3 -0.4 0.1 -1 -0.2 -1.2 -0.3 0.9 -0.8 0.6 -0.3 -0.3 -0.2 1 -0.3 0 -0.2 -0.1 0.4 0.1 0.1 -0.3 0.1 -0.1 -0 0
