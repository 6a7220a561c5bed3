-0.5 0.1 0.1 0.6 0.4 -0.3 -0.7 -0.5 -0.1 -0.4 0.2 -0.6 0.3 0.3 0.7 0.1 1.0 0.1 -0.5 -1.2 -0.1 -0.6 0.1 -1.2 -0.4 -0.2 -0.4 -0.8 1.1 -0.3 -1.0 0.6 0.2 -0.1 -0.6 -0.6 -0.2 0.8 1.1 -0.8 -1.3 0.0 -1.1 -0.1 0.2 0.4 0.6 -0.1 0.5 -0.2 0.3 -0.5 0.0 -0.5 -0.2 -0.4 0.6 -0.6 0.0 -0.2 -0.1 -0.2 0.5 0.8 -0.6 0.6 -0.4 0.1 0.4 -0.6 -0.6 -0.3 0.2 0.3 0.3 0.0 0.6 -0.3 -0.4 0.3 0.3 -0.4 0.6 -0.4 -0.6 -0.5 -0.7 0.7 1.1 -0.3 -0.3 0.0 0.1 -0.3 0.5 -0.2 -0.4 0.5 0.5 -0.2
0.2 -0.5 0.6 0.0 0.1 -0.4 -0.7 -0.5 -0.4 -0.5 0.1 0.2 -0.9 -0.3 0.1 -0.1 0.2 -0.1 0.4 -0.4 0.0 -0.4 -0.1 0.9 0.2 0.4 0.2 0.3 0.7 -0.2 -0.2 -0.3 -0.2 -0.6 0.3 0.3 -0.5 0.7 0.0 0.4 -0.2 -1.4 0.5 -0.1 0.4 -0.1 -0.1 0.1 0.5 -0.1 -0.5 0.0 0.7 -1.2 -0.5 -0.6 -0.6 0.2 0.7 0.1 0.2 -0.7 -0.7 0.4 0.2 0.2 0.2 0.1 1.0 0.5 -0.1 0.3 -0.2 -0.1 -0.9 -0.4 -0.3 -0.2 0.5 -0.3 0.5 -0.9 0.1 -0.7 0.3 0.1 0.5 0.4 0.5 -0.4 -1.2 0.1 -0.5 0.4 0.7 0.1 -0.3 0.2 0.5 0.8
0.2 -0.6 0.3 0.4 0.0 0.2 -0.5 0.4 0.8 -0.5 -0.8 -0.2 -0.2 0.0 0.3 0.1 0.3 0.5 -0.1 0.4 -0.4 0.0 -0.1 0.2 0.1 1.2 0.1 -0.8 -0.7 0.0 0.1 -0.4 -0.4 0.3 0.3 0.0 0.2 0.2 -1.0 -0.6 0.6 0.3 -1.1 -0.5 -0.3 0.3 -0.2 -0.1 0.2 -0.1 0.4 0.1 -0.1 -0.1 -0.8 0.5 0.1 -0.3 0.1 -0.6 0.3 0.5 -0.1 -0.3 0.3 -0.4 0.9 -0.2 -0.9 -0.2 -0.7 -0.2 -0.1 0.3 0.0 0.1 0.3 -1.1 -0.1 -0.4 -0.4 0.3 0.4 0.2 -0.4 -0.3 0.0 0.9 0.2 -1.0 0.4 -0.4 -0.2 0.3 0.1 0.3 -0.6 0.7 0.7 0.4
0.6 0.7 0.0 -0.4 -0.5 0.0 -0.5 -0.7 0.1 0.1 0.3 -0.5 0.0 0.0 -0.8 0.3 0.2 1.2 0.1 -0.1 0.6 0.1 0.5 -0.2 0.1 0.5 0.3 0.1 -0.5 0.2 0.0 0.4 0.1 0.5 0.0 0.1 0.3 -0.5 -0.2 -0.3 1.0 0.0 0.3 0.3 -0.1 -0.8 0.5 -0.2 0.4 -0.7 -0.2 0.6 0.7 -0.7 -0.7 0.0 0.4 0.1 0.2 -0.5 0.3 0.6 -0.2 -0.7 -0.4 0.4 -0.9 0.0 -0.5 -0.1 -0.1 0.0 0.8 0.2 0.7 -0.1 -0.2 0.2 -1.4 0.0 0.1 -0.6 0.2 -0.3 -1.2 -0.1 -0.5 -0.3 -0.1 0.6 0.1 0.0 0.2 -0.9 0.6 -0.5 0.2 -0.6 -0.5 -0.2
0.9 0.3 -0.3 -0.1 -0.6 0.0 -0.3 0.4 -0.7 -0.2 -0.4 -0.4 0.4 0.1 0.3 0.6 0.6 -0.7 0.3 -0.9 0.0 1.0 -0.1 -0.2 0.1 0.0 0.0 -0.4 0.5 0.4 -0.1 0.2 0.3 0.5 0.2 0.3 -0.1 -0.5 -0.2 0.5 0.5 0.1 -0.3 0.2 0.8 0.7 -0.3 0.0 -0.7 -0.6 0.1 0.0 0.5 0.6 0.4 0.7 -0.3 -0.6 0.3 1.3 0.2 -0.6 0.1 0.7 -0.5 0.4 -0.3 0.6 0.4 0.2 1.0 -0.2 -0.3 0.9 -0.4 1.1 0.0 -0.5 0.0 0.1 0.1 -0.1 0.5 -1.2 -0.3 -0.1 0.9 -1.0 -0.2 -0.6 -0.3 0.3 0.2 0.7 -0.3 0.1 0.6 0.5 -0.2 0.6
-0.5 0.9 0.1 -0.1 0.1 0.4 0.9 -0.1 -0.2 0.3 -0.4 -0.8 0.4 -0.2 0.6 -0.5 -1.4 0.1 0.1 0.8 0.3 0.2 0.3 -0.2 0.0 -0.7 0.3 -0.4 -0.2 0.3 0.5 -0.5 1.0 -0.3 0.4 0.5 0.1 0.1 0.9 0.4 0.2 -0.9 -0.4 0.6 0.1 -0.5 -0.3 -0.2 0.3 0.2 479.7* 461.9* 447.0* 431.4* 417.2* 404.6* 390.5* 377.3* 364.3* 351.2* 338.9* 325.3* 311.0 296.1 281.2 264.5 247.9 230.1 211.3 192.8 173.1 152.8 131.1 113.4 93.9 75.5 59.2 44.9 31.7 20.3 10.4 2.7 0.4 0.0 -0.4 -0.3 -0.1 0.2 1.1 -0.7 0.2 0.0 0.2 6.1 12.3 18.3 25.1 32.2 40.7 49.6
57.4 66.8 76.0 85.4 95.5 105.0 114.9 125.2 136.8 146.7 157.3 168.4 177.9 189.2 198.2 206.7 215.0 223.5 229.0 234.9 239.6 242.8 244.5 244.9 243.2 240.3 236.2 229.4 220.6 211.6 197.9 185.5 170.9 154.9 137.5 119.7 102.6 84.9 68.6 51.5 38.9 25.8 15.8 6.6 0.4 -0.2 0.2 -0.2 0.1 -0.1 -0.4 1.0 0.4 -1.0 0.4 -0.7 1.4 7.6 14.5 22.1 29.4 36.8 45.8 54.6 64.2 72.4 81.5 91.7 102.3 111.7 122.2 133.3 143.5 154.2 164.3 174.5 184.9 194.7 203.8 212.8 220.8 227.8 233.7 237.9 241.4 244.6 245.1* 244.4* 241.4* 237.9* 231.9* 224.2 215.0 203.5 191.5 177.8 161.2 145.0 127.1 110.4
93.5 75.0 59.5 45.6 31.8 20.1 9.2 2.0 0.5 0.7 0.3 -0.3 -0.3 -0.9 -0.5 0.6 -0.1 -0.7 0.7 -0.8 5.6 11.4 18.6 26.0 33.3 41.7 49.1 57.3 65.6 74.0 83.3 93.1 102.1 111.4 121.0 128.9 137.4 144.9 153.5 162.3 168.5 174.5 180.3 183.8 188.0 190.3 191.4 193.0 192.1 189.3 186.2 181.0 176.2 169.9 163.2 155.5 146.9 138.5 130.1 122.4 115.7 108.8 102.4 97.8 92.6 88.4 85.0 82.6 80.2 78.9 78.7 77.9 78.2 79.5 79.8 81.8 82.8 85.4 87.0 88.2 92.3 94.3 96.4 100.5 103.8 106.6 110.6 115.0 119.4 123.5 127.9 132.5 135.5 141.4 147.1 151.2 158.6 164.6 170.0 176.5
181.5 187.2 192.7 198.5 204.1 211.1 217.1 224.3 230.4 235.9 242.2 248.9 254.3 260.0 264.8 268.5 271.0 273.8 276.4 276.3 277.0 275.0* 272.6* 268.0* 263.1* 254.9* 248.1 238.7 226.6 213.8 199.9 184.3 167.0 150.0 130.6 113.5 93.9 76.5 60.9 44.4 30.3 19.1 8.3 -0.2 -0.4 -0.4 -0.5 -0.5 0.8 -0.3 0.5 -0.7 0.3 -0.6 -0.2 0.3 -0.2 6.0 14.0 21.9 30.3 37.9 47.0 56.3 64.8 75.2 84.8 95.7 105.8 116.4 126.0 137.9 148.6 159.1 169.9 179.9 190.6 200.4 209.2 216.9 225.3 231.2 235.5 239.9 241.8 243.7 243.8 242.1 237.7 231.6 225.3 217.1 205.8 194.0 179.8 164.9 148.0 130.2 113.2 96.8
78.2 61.3 48.3 33.9 21.4 11.2 2.2 0.4 0.1 -0.3 -0.2 -0.2 0.5 -0.1 0.7 -0.4 -0.3 -0.2 -0.3 2.6 9.7 16.8 23.0 31.9 39.4 48.5 56.3 65.0 75.2 84.7 94.0 104.4 114.6 125.1 134.5 145.3 156.5 167.1 176.9 186.3 197.5 205.8 213.9 222.9 229.5 235.3 239.9 243.2 244.6 245.7* 245.1* 242.8* 238.6* 232.0* 224.6 215.4 204.4 191.4 176.7 161.4 145.6 128.2 110.9 92.2 76.0 60.7 44.5 31.6 19.6 11.1 2.3 -0.3 0.1 0.0 0.5 0.6 0.5 0.2 0.4 0.4 0.6 -0.9 0.2 3.8 10.3 17.0 24.3 32.1 39.7 47.7 55.4 63.8 72.8 81.2 90.8 99.7 108.2 117.1 126.7 135.3
145.1 152.5 159.4 166.6 172.8 178.7 183.7 187.8 190.3 192.8 193.2 193.2 189.7 187.7 183.0 177.2 171.7 164.1 157.4 150.9 142.1 134.3 126.1 117.3 111.3 104.8 99.3 93.6 88.9 87.5 84.2 81.6 79.7 79.0 77.8 78.8 78.8 79.5 80.4 82.1 83.9 85.7 88.6 90.7 93.1 95.6 99.7 102.9 106.0 108.2 112.7 117.2 120.8 125.7 129.3 134.6 139.4 143.0 149.3 155.0 160.5 166.4 173.8 179.4 184.7 188.9 194.1 200.8 207.3 213.0 220.0 226.6 232.4 238.9 244.7 251.5 257.3 261.7 265.7 269.5 272.9 275.9 276.6 278.3 276.5 275.5* 273.4* 269.6* 263.2* 257.0* 249.6 239.2 226.2 214.7 201.5 184.1 168.4 149.3 132.8 113.2
95.7 78.1 59.5 44.8 31.8 18.7 9.0 0.0 0.7 -0.3 -0.5 0.3 0.6 -0.1 0.1 0.2 -0.2 -0.6 0.3 -0.2 -0.7 5.8 12.9 20.4 28.0 36.7 45.8 54.7 63.4 73.0 83.5 93.6 104.4 113.9 125.6 136.8 147.2 157.5 168.5 177.8 188.3 199.2 206.4 215.0 223.5 229.3 234.9 238.9 243.4 243.9 244.3 242.1 240.4 235.3 229.1 221.5 210.8 198.5 185.3 171.2 155.9 137.8 120.9 103.4 86.5 69.1 54.1 40.1 26.9 15.9 6.9 0.3 0.6 -0.5 0.6 -0.1 -0.6 -0.3 -0.6 -0.1 0.5 -1.1 -0.6 0.4 4.9 12.2 18.4 26.6 33.2 42.3 51.6 60.7 70.0 78.6 87.9 98.1 107.5 119.4 129.7 139.1
151.0 159.9 171.2 180.7 190.1 200.5 208.6 218.0 224.4 231.4 236.6 241.3 244.0 246.5 246.7* 245.2* 242.4* 239.0* 231.5* 223.8 214.8 203.1 189.4 175.8 160.0 143.1 126.4 108.2 91.2 73.9 59.4 43.8 31.0 19.4 9.8 1.3 0.4 0.1 -1.2 0.2 -0.6 0.5 0.1 -0.2 -1.3 -1.1 -0.6 -0.2 2.6 10.9 17.0 24.0 31.0 39.2 47.3 55.5 64.2 73.3 80.9 90.9 100.3 108.1 117.6 126.3 134.6 144.1 151.5 159.9 166.7 172.8 178.9 183.5 186.8 191.3 192.6 193.7 191.7 191.5 188.5 184.1 178.0 173.2 166.1 159.0 151.3 142.8 135.2 127.4 120.5 112.7 107.4 99.8 95.3 91.6 86.5 84.7 82.3 80.1 79.1 79.4
78.2 78.8 79.6 81.0 80.7 82.7 84.6 87.3 90.1 92.8 95.0 98.9 101.2 104.9 107.6 112.0 115.0 119.9 124.0 128.8 132.2 136.6 142.6 147.5 152.5 157.7 164.7 169.3 176.4 182.7 187.1 192.8 198.5 204.4 210.8 216.9 222.7 228.7 235.5 241.5 248.0 254.1 259.2 263.3 268.1 271.6 274.3 277.3 278.2 278.4 276.9 274.4* 272.3* 268.9* 262.7* 255.7* 247.2 237.6 225.9 213.9 198.6 182.8 166.9 148.9 130.6 112.1 93.6 76.2 59.7 44.2 29.5 19.0 7.8 -0.3 -0.2 -0.4 -0.4 0.0 0.4 -0.1 0.2 -0.7 0.4 -0.6 0.3 -0.4 -0.3 4.1 11.4 19.7 27.4 36.1 45.5 53.6 63.2 72.9 82.5 93.0 103.5 114.4
124.2 135.2 146.0 157.4 166.9 177.9 188.3 197.8 206.2 214.5 221.7 229.0 234.8 238.7 243.2 244.8 245.1 243.9 241.8 237.1 231.5 223.4 214.7 202.2 189.7 177.0 161.1 144.8 126.4 109.7 92.4 75.5 59.0 45.1 31.2 18.7 10.7 1.3 0.6 -0.3 -0.5 0.4 0.4 -0.4 0.1 -0.7 -1.0 0.5 -0.6 0.4 2.3 8.6 16.2 23.1 30.8 38.7 47.3 56.0 64.4 74.1 83.5 95.0 104.2 113.4 124.4 133.6 145.0 156.4 165.9 176.7 185.9 196.0 205.1 212.3 220.9 229.2 234.0 240.0 244.1 245.8 247.6 247.1* 244.9* 242.2* 237.2* 229.8* 221.8 211.3 200.1 187.0 171.9 155.6 140.1 123.0 104.4 87.6 70.6 54.0 42.0 28.3
16.2 8.1 0.4 0.7 0.4 0.3 0.7 -0.1 0.1 -0.5 -0.6 0.1 0.1 -0.8 0.2 4.2 9.6 17.1 25.4 31.7 40.2 48.4 56.4 64.9 73.9 82.6 91.5 99.7 109.5 117.9 127.8 136.8 144.6 151.1 160.2 166.9 172.7 178.4 184.4 187.5 190.7 192.6 193.8 191.5 191.8 188.0 184.3 179.9 173.9 166.0 160.2 152.1 143.7 135.9 127.5 121.2 114.4 106.8 101.0 95.4 91.3 87.4 84.9 83.3 81.2 80.0 78.3 78.9 78.3 78.9 80.6 81.5 84.4 85.1 86.9 89.8 91.3 95.0 98.3 100.5 103.5 107.7 110.2 114.7 118.1 122.6 126.3 131.5 136.1 141.6 145.6 151.3 155.7 162.0 168.4 173.8 180.5 184.9 190.8 196.4
201.6 208.2 213.7 220.4 226.9 233.3 239.5 246.1 250.8 256.5 260.7 266.7 269.7 273.3 275.9 278.1 278.7 278.6 277.7 275.3* 272.1* 267.0* 261.2* 253.5* 245.8 235.6 223.7 210.3 195.3 180.0 162.0 143.8 126.2 109.1 90.4 73.7 56.2 42.0 28.8 16.7 6.4 0.5 -0.2 0.9 -0.6 -0.4 0.0 -0.4 0.9 0.3 -0.4 0.8 0.7 -0.2 0.8 5.3 11.9 19.6 28.2 37.0 46.0 55.0 63.4 72.4 82.4 94.1 104.3 114.9 124.9 135.7 146.6 157.3 167.7 177.5 187.4 197.8 206.7 215.9 222.2 228.5 234.2 239.8 244.0 245.1 245.6 245.3 243.5 239.3 233.5 226.2 216.5 205.9 193.7 180.5 163.3 147.9 131.3 113.6 96.2 79.1
62.6 48.2 34.9 22.0 12.0 3.6 -0.3 0.0 -0.7 0.8 0.9 -0.1 1.0 0.4 -0.9 0.2 0.1 0.3 0.3 5.4 13.1 20.0 28.4 35.4 42.5 53.3 61.5 69.5 79.6 89.2 100.1 109.4 120.5 130.1 141.2 150.9 161.0 172.2 181.9 192.0 200.3 209.4 217.9 226.5 232.2 236.7 240.5 246.2 247.5 247.3* 247.6* 245.2* 241.9* 235.4* 227.8 219.6 207.9 196.2 182.3 167.5 151.0 134.0 116.8 100.1 82.8 66.3 51.3 37.5 25.0 15.0 5.1 0.2 -0.2 0.5 0.7 -1.5 0.4 -0.5 0.2 0.0 -0.6 -0.7 -0.1 1.3 3.8 10.9 18.0 25.4 33.7 42.1 49.2 57.8 66.0 75.7 83.7 93.1 101.6 111.2 119.5 127.8
137.8 144.2 153.2 160.4 167.2 175.0 179.7 184.1 187.8 191.2 192.8 193.4 192.7 192.1 188.7 184.6 179.1 173.6 167.7 159.8 152.8 144.5 136.8 129.0 121.0 114.0 107.6 102.1 97.7 92.5 87.6 86.3 82.7 80.6 79.7 78.9 78.8 78.8 79.3 80.9 82.3 83.1 85.6 87.3 89.7 91.8 94.4 97.5 99.6 103.3 106.1 110.6 113.9 117.9 121.5 125.5 130.7 134.6 139.5 144.6 150.0 155.2 160.3 166.1 173.2 178.8 183.9 188.6 194.9 200.3 205.6 211.1 219.1 224.1 230.1 236.7 242.5 248.9 254.3 259.2 264.9 268.4 271.6 275.7 277.5 278.6 278.8 278.8 277.4* 274.8* 271.0* 266.9* 260.4* 252.3* 243.3 232.1 219.6 207.1 192.6 175.5
158.4 140.5 122.0 104.6 85.8 69.9 53.9 38.4 25.2 13.3 4.6 0.0 -0.7 -0.5 0.2 -0.2 0.2 0.1 0.7 0.0 0.5 0.6 0.7 -0.2 0.1 6.2 12.3 20.0 28.5 36.4 45.3 54.7 64.1 74.5 83.3 94.0 104.6 114.8 126.0 137.5 146.5 157.3 168.0 178.3 188.3 198.4 208.1 216.8 223.1 228.9 236.4 240.3 243.5 246.4 246.6 245.8 243.3 240.4 235.0 227.1 218.5 208.9 195.9 182.5 167.5 151.7 135.4 117.7 100.7 83.4 65.6 51.3 37.2 23.9 14.3 4.7 -0.3 0.3 0.5 0.4 -0.3 0.0 1.2 -0.6 0.0 0.0 0.8 0.3 0.1 2.8 10.4 17.0 24.5 32.5 41.0 49.1 58.0 67.4 76.0 85.9
95.9 106.3 116.4 126.1 136.2 147.0 157.3 168.4 178.4 188.0 196.9 205.8 215.0 223.0 229.8 235.5 240.9 243.5 247.7 249.3 248.6* 247.2* 244.0* 240.0* 232.9* 225.2 216.3 204.2 192.5 178.4 162.8 146.2 130.3 111.7 94.7 78.1 61.6 47.2 33.2 21.4 11.0 2.8 -0.3 0.4 0.5 -0.5 -0.7 -0.7 -0.4 0.3 0.0 0.9 0.8 -0.8 -0.2 5.1 12.9 19.6 27.1 34.0 43.3 50.0 58.9 67.0 75.8 85.3 93.7 103.4 112.2 120.8 129.8 138.6 146.8 153.6 161.9 168.9 174.5 180.0 185.5 189.0 191.5 193.8 194.2 194.0 191.3 189.1 183.8 179.6 174.9 167.1 160.3 152.6 145.2 137.6 130.0 121.6 114.8 108.5 102.8 96.8
93.1 87.9 85.7 82.4 81.0 79.5 80.0 79.6 79.2 79.4 79.2 80.6 83.0 85.0 86.9 88.5 91.0 94.2 97.9 100.1 102.8 106.1 109.8 113.3 116.2 121.7 125.2 129.6 133.6 139.1 143.9 148.2 154.4 159.0 164.2 171.5 176.7 182.5 187.2 192.8 198.1 204.1 210.2 216.9 222.5 228.8 235.0 241.2 247.2 252.6 257.3 262.4 267.5 271.2 274.5 277.0 278.8 280.7 280.7 278.8 277.7* 274.6* 270.2* 265.5* 258.4* 250.2* 240.2 230.2 217.4 203.7 188.1 172.9 153.4 136.3 117.9 99.9 82.2 65.5 49.7 35.6 23.3 11.8 2.2 -0.1 0.2 0.4 -0.4 0.9 0.0 0.4 -1.2 0.1 -0.2 0.7 0.5 0.2 0.3 4.9 12.2 21.1
28.2 37.1 45.6 54.9 64.6 74.9 84.0 95.0 104.1 115.1 125.7 137.2 148.2 157.1 168.8 179.8 189.0 199.3 208.1 216.0 222.8 229.9 236.7 240.2 243.6 246.2 248.0 246.9 244.1 241.0 236.5 230.0 221.8 211.2 199.5 185.6 171.3 155.1 139.1 122.2 104.6 86.9 71.0 55.5 41.3 26.7 15.2 6.3 0.3 0.5 0.4 0.0 0.1 -0.1 -0.3 -0.5 1.6 -0.1 0.3 0.3 0.4 0.1 7.3 14.9 21.1 28.9 36.8 45.5 53.8 63.5 73.0 82.7 92.6 101.7 112.1 121.8 132.6 143.0 153.6 163.6 173.3 184.3 193.4 202.0 210.6 219.8 225.9 233.6 239.5 243.5 247.0 249.0 249.2 249.0* 245.9* 243.6* 238.5* 231.5* 223.6 213.0
200.7 189.2 174.1 158.1 141.6 124.5 107.4 89.4 73.4 57.4 43.3 29.7 18.6 8.1 0.5 -0.1 0.5 0.2 0.5 -0.2 -0.3 0.0 -0.5 -0.1 0.6 -0.5 -0.3 0.0 6.7 13.9 19.7 27.3 35.4 43.0 50.5 60.2 68.7 77.4 86.5 95.3 103.8 113.3 121.8 130.5 138.3 147.1 154.8 161.8 168.7 175.0 180.7 184.9 188.4 191.7 192.7 194.0 192.9 191.6 189.4 183.9 179.5 174.2 167.9 160.5 152.9 145.3 137.2 130.0 122.1 115.3 108.8 103.2 97.3 92.8 89.4 84.9 83.4 81.1 80.6 79.1 78.4 79.4 79.1 79.7 81.5 81.8 84.4 86.8 88.0 91.4 93.4 96.0 98.3 102.9 106.1 108.7 112.6 115.2 120.0 124.2
127.9 132.3 137.2 141.7 146.2 152.6 158.1 163.6 169.5 175.7 181.2 184.7 191.2 196.2 201.4 208.1 213.3 219.3 227.2 232.1 238.4 244.6 250.4 255.6 261.1 265.5 269.6 273.4 276.8 279.2 280.6 280.4 280.8 280.0 277.4* 274.5* 269.8* 264.7* 256.0* 248.8 239.5 228.2 215.0 201.2 185.9 169.9 152.8 134.2 116.8 98.3 79.4 63.4 47.8 33.3 21.0 10.0 0.9 -0.1 0.1 -0.3 0.3 -0.9 0.0 -0.2 -0.2 0.1 -0.3 -1.6 -0.7 -0.1 -0.1 4.4 11.9 20.5 28.5 36.5 45.5 55.6 64.6 74.4 84.2 94.5 104.5 114.8 125.4 136.1 148.1 158.2 168.4 178.6 187.8 198.5 206.3 216.0 222.9 229.3 236.6 240.2 244.2 246.8
247.3 248.0 245.5 242.9 237.7 232.7 224.0 215.1 203.0 190.7 176.7 161.1 144.6 128.3 110.6 93.1 76.7 58.9 44.9 32.2 19.9 9.7 0.6 -0.2 0.7 -0.2 -0.5 -0.1 0.5 -0.3 -0.8 0.1 -0.2 0.1 -0.8 -0.5 3.1 10.4 18.5 26.0 33.8 42.0 50.6 59.3 68.4 77.3 86.9 97.7 106.5 116.9 127.3 137.9 147.8 158.2 168.3 178.4 188.4 199.7 206.4 216.6 222.5 230.2 236.1 241.6 245.2 247.7 249.6 250.0* 248.4* 246.7* 242.8* 236.5* 229.5 221.8 210.7 199.0 185.7 171.0 155.8 139.0 122.7 104.2 87.4 70.3 55.5 39.9 27.4 16.4 8.3 1.1 1.0 0.0 -0.8 0.3 0.5 -0.3 1.0 1.0 -0.8 -0.2
-0.1 -0.1 -0.1 5.9 12.7 21.3 27.4 34.8 44.0 52.1 59.5 68.3 77.0 85.3 94.7 104.5 112.4 121.7 130.3 138.6 147.3 154.9 162.8 169.1 174.8 181.4 185.3 189.2 191.8 193.3 193.6 194.2 191.7 189.3 186.2 181.6 175.5 170.2 162.1 155.9 147.7 139.3 131.4 124.5 116.0 110.5 104.5 99.5 94.8 90.2 87.0 83.6 82.3 80.1 78.9 79.9 79.8 79.2 80.2 82.2 81.7 84.8 85.8 88.3 90.3 93.6 96.1 98.3 101.9 105.0 108.5 110.7 115.3 118.7 122.7 126.0 132.1 135.5 140.4 144.4 150.1 155.6 161.0 166.1 172.7 178.4 184.6 188.3 194.6 198.8 204.4 211.0 217.1 223.1 228.7 235.0 240.7 247.6 251.8 257.5
262.5 267.9 270.9 275.5 277.1 279.2 281.5 282.1 281.3 280.8 277.5* 274.0* 269.6* 264.5* 256.7* 249.2 239.2 227.8 215.1 201.4 185.7 168.0 152.0 134.0 115.3 96.8 80.2 62.7 47.6 33.0 20.9 9.3 0.7 0.0 -0.2 -0.1 0.1 -1.3 -1.0 0.0 0.0 0.1 0.2 -0.5 0.6 0.4 0.2 3.2 10.6 18.6 27.4 35.8 45.0 53.9 63.0 73.4 82.1 92.3 103.5 113.6 123.7 134.3 145.7 157.0 167.5 177.0 186.9 196.2 206.7 214.2 221.9 229.4 235.7 240.2 244.8 246.4 248.8 249.1 247.8 245.3 240.9 235.4 226.8 218.6 208.9 195.9 182.5 169.2 152.3 135.7 118.6 101.9 83.9 67.2 52.3 38.7 24.5 14.3 4.8 0.1
0.3 0.2 -0.8 -0.1 -0.1 0.0 0.5 -0.2 -0.3 -0.1 0.0 0.3 -0.9 5.1 12.9 20.9 28.2 36.5 45.7 53.5 62.6 71.7 81.7 91.2 100.7 111.3 121.3 131.1 142.0 153.0 161.7 171.9 182.3 191.9 201.4 210.1 218.3 226.3 233.1 237.2 243.4 246.9 249.7 250.9 251.1* 249.5* 246.6* 242.7* 237.5* 229.9 221.0 211.3 199.2 184.9 170.3 154.8 138.5 121.7 103.0 87.4 70.2 54.8 40.7 27.6 16.3 7.1 0.6 -0.6 -0.8 -0.5 0.1 -0.1 -0.1 -0.2 -0.4 0.3 0.0 0.1 0.3 0.7 5.9 11.5 19.7 26.7 34.6 42.9 50.3 59.0 68.1 76.7 86.1 94.5 103.2 111.9 121.0 128.4 138.4 146.0 153.4 161.1
168.2 173.6 180.2 183.4 189.1 191.2 193.4 194.1 193.7 193.2 189.9 187.0 182.9 176.7 171.6 164.1 157.7 149.5 142.5 134.1 126.1 119.8 113.1 106.8 100.0 95.3 92.0 88.2 84.9 82.7 81.2 78.9 78.7 78.4 79.7 79.6 79.6 81.8 83.2 84.8 86.5 88.9 91.9 94.1 97.5 100.7 102.9 105.5 109.1 113.2 117.2 120.6 124.6 128.9 133.8 138.1 142.3 147.1 152.5 157.5 162.9 169.6 175.1 180.5 186.4 190.5 195.6 200.7 206.6 212.7 219.0 224.9 231.2 237.1 242.8 249.4 253.8 259.1 265.5 269.0 273.0 277.5 278.4 281.8 282.2 282.6 281.7 280.8 278.9* 275.1* 270.3* 265.0* 258.4* 249.6* 239.7 228.7 216.7 202.5 188.5 171.4
155.2 136.8 119.2 100.1 82.9 65.5 49.8 35.6 22.1 12.4 2.7 0.4 0.0 -0.3 -0.9 0.4 -0.6 0.0 -0.3 0.0 0.8 0.0 -0.1 0.5 -0.3 -0.4 7.8 15.9 23.9 33.3 42.2 50.2 60.1 69.8 79.3 89.3 100.1 110.1 121.8 131.5 142.1 152.8 163.4 173.4 184.0 193.8 202.8 211.6 218.8 226.5 233.2 238.5 243.7 246.7 248.7 249.2 248.9 247.1 244.8 238.6 233.3 224.7 216.2 204.8 191.4 178.1 162.0 146.9 129.7 112.0 95.2 78.7 63.5 47.7 33.8 21.4 9.8 1.3 -1.2 -0.6 0.5 0.6 0.1 -0.2 0.3 1.2 0.1 0.7 0.7 -0.4 0.1 -0.4 7.1 14.0 21.3 30.0 37.9 46.2 55.6 64.4
74.1 83.9 92.1 102.9 111.9 123.3 134.1 143.0 154.3 164.3 174.3 182.8 193.0 202.5 211.4 219.5 227.3 233.5 239.1 243.5 247.3 250.2 252.8 251.6* 250.5* 248.4* 244.3* 238.7* 231.3 223.5 212.2 201.5 188.5 173.4 157.5 141.0 124.4 106.0 90.5 72.8 56.8 43.1 29.7 17.7 8.8 -0.6 -0.3 -0.8 0.9 0.3 -0.7 0.3 -0.3 -0.4 -0.1 -1.0 0.1 0.0 0.7 1.9 8.6 16.0 23.6 32.1 40.7 48.1 56.4 64.1 72.7 81.6 91.4 100.6 108.8 117.0 126.7 134.7 142.6 150.1 157.5 166.2 171.7 177.9 183.1 187.5 191.5 192.7 194.7 194.0 193.0 191.8 188.0 184.3 179.9 174.9 168.1 160.3 153.8 145.9 138.2 130.5
123.3 116.8 110.1 104.0 98.2 93.3 91.1 87.6 83.4 82.4 80.9 79.8 79.3 79.0 80.2 80.3 81.7 82.7 84.2 85.7 88.6 89.3 93.4 95.2 98.2 100.8 103.2 106.9 110.9 114.0 118.2 121.3 124.9 129.9 134.1 138.5 144.3 147.6 153.7 158.8 165.2 170.3 176.3 182.3 187.2 191.7 196.8 202.7 209.0 213.2 219.7 225.0 232.6 238.5 243.6 249.9 254.9 259.4 265.7 268.5 272.7 277.2 279.8 281.7 282.6 283.0 282.5 282.6 280.1* 277.8* 272.7* 267.4* 260.3* 252.5* 243.8 232.7 221.8 208.6 193.0 178.3 161.4 144.0 125.8 108.4 90.1 73.0 56.5 40.9 27.0 16.4 6.2 0.0 0.5 0.7 0.8 0.5 -0.1 0.3 -0.2 0.1
-0.5 -0.8 -0.4 -0.8 0.2 0.3 3.8 11.0 19.4 27.2 36.7 45.8 55.7 63.7 73.9 83.9 95.3 104.6 115.2 124.8 136.1 147.8 158.0 168.0 177.7 187.4 197.5 206.1 216.0 222.4 229.4 236.1 241.0 244.6 247.4 249.4 251.2 249.3 247.3 244.3 239.5 232.5 224.2 214.0 202.6 190.5 176.3 161.2 143.9 127.3 111.2 94.4 76.9 60.2 46.3 32.0 20.2 9.8 1.6 0.5 0.3 -0.5 0.5 -0.2 -0.7 0.5 0.9 -0.5 -0.2 -0.3 -0.2 0.6 0.4 6.4 13.7 20.8 28.9 37.0 46.1 54.9 63.4 73.2 82.0 93.2 101.5 111.8 122.2 132.8 142.8 152.5 163.5 173.6 182.6 191.6 202.2 210.1 219.3 227.2 233.6 239.0
244.2 247.6 250.1 252.2 252.5* 252.0* 249.1* 245.6* 241.1* 234.6* 226.6 217.5 205.3 193.8 179.5 164.6 149.1 131.8 115.0 98.2 80.5 63.4 49.0 35.1 23.2 11.9 3.3 0.1 -1.0 0.8 -0.3 -0.7 -0.4 0.4 1.6 -1.0 -0.3 0.6 -0.3 0.0 -0.2 4.9 12.1 18.8 26.4 34.1 43.0 52.3 60.1 68.1 77.5 86.1 94.5 103.2 112.4 120.6 129.6 138.1 145.4 153.2 161.0 167.5 174.1 179.8 184.6 188.7 191.5 193.6 194.5 194.6 193.4 191.4 188.1 184.3 179.6 174.0 167.6 160.2 152.1 144.1 136.3 129.4 122.3 115.9 109.0 103.2 97.4 93.9 90.6 86.3 85.1 82.4 80.3 80.1 79.5 79.5 79.0 80.5 81.9 82.2
84.6 86.8 88.4 90.2 92.9 95.9 98.6 101.2 104.0 107.2 110.8 113.8 118.2 122.8 125.7 130.0 134.4 139.1 143.4 148.6 153.0 158.1 163.8 170.0 175.2 181.2 186.9 190.5 196.2 200.5 206.9 213.8 217.9 225.2 230.3 236.3 242.2 249.1 253.4 259.0 263.6 268.3 272.9 276.2 279.1 281.1 283.2 283.9 284.1 283.5 281.6 -0.6 0.2 -0.9 0.4 -0.3 -0.5 0.5 -0.3 0.0 -0.5 0.2 0.2 -0.1 -0.1 -0.8 0.6 -0.3 -0.1 -0.2 0.1 -0.1 -0.2 -0.2 0.1 0.8 -0.6 0.5 0.0 0.2 -0.3 0.5 0.4 -0.9 -0.9 0.8 -0.3 -0.1 -0.8 0.0 0.0 -0.3 0.6 -0.1 0.4 0.0 0.1 -0.1 -0.3 0.7
0.6 0.6 -0.3 -0.2 0.1 -0.2 0.3 0.8 -0.3 -0.2 -0.8 0.6 0.1 0.2 -0.3 0.0 -0.2 -0.3 0.3 0.6 0.6 -0.2 1.5 -0.3 0.0 -0.7 -0.1 0.1 -0.3 -0.1 -0.5 -0.2 -0.6 -0.2 -1.1 -0.4 -0.2 -0.1 0.6 -0.5 -0.4 0.4 -0.5 -0.2 -0.9 -1.5 1.1 0.4 1.0 -0.1 -0.7 0.2 -0.5 0.1 0.2 0.3 -0.4 0.1 0.2 0.7 -0.2 0.9 0.3 0.2 -0.3 0.2 0.3 -0.5 0.3 0.1 -0.1 -0.4 -0.1 0.3 0.8 0.1 -0.2 0.3 0.5 0.4 -0.1 -1.2 0.1 0.0 -0.6 0.0 -0.5 -0.2 0.6 -0.3 -1.2 0.5 -0.1 0.0 -0.9 -0.9 -0.2 -0.3 0.1 -0.1
0.2 -0.2 0.2 -0.3 0.2 0.3 -0.8 0.0 -0.2 0.0 0.9 -0.3 -0.1 0.1 -1.1 0.7 0.3 -0.1 0.4 1.3 -0.4 0.7 0.8 -0.4 0.2 -0.6 0.1 -0.3 0.3 -0.2 0.6 0.6 0.8 0.0 -0.2 -0.2 -0.3 -0.1 -0.5 -0.1 0.4 0.5 0.2 -0.8 0.7 0.9 0.4 -0.2 0.3 0.0 -0.8 0.6 0.4 0.3 0.3 0.0 -0.6 0.7 -0.2 -0.2 0.2 -0.8 -0.1 0.3 -0.1 -1.2 0.1 0.4 -0.6 1.1 0.1 0.0 0.2 0.5 0.1 0.0 0.2 -0.6 1.0 -0.8 -0.1 -0.4 0.1 0.0 0.5 0.0 -0.1 1.0 -0.5 0.0 -0.2 0.5 0.0 0.6 -0.4 0.2 0.3 0.0 0.2 -0.8
