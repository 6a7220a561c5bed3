-0.5 0.1 0.1 0.6 0.4 -0.3 -0.7 -0.5 -0.1 -0.4 0.2 -0.6 0.3 0.3 0.7 0.1 1.0 0.1 -0.5 -1.2 -0.1 -0.6 0.1 -1.2 -0.4 -0.2 -0.4 -0.8 1.1 -0.3 -1.0 0.6 0.2 -0.1 -0.6 -0.6 -0.2 0.8 1.1 -0.8 -1.3 0.0 -1.1 -0.1 0.2 0.4 0.6 -0.1 0.5 -0.2 0.3 -0.5 0.0 -0.5 -0.2 -0.4 0.6 -0.6 0.0 -0.2 -0.1 -0.2 0.5 0.8 -0.6 0.6 -0.4 0.1 0.4 -0.6 -0.6 -0.3 0.2 0.3 0.3 0.0 0.6 -0.3 -0.4 0.3 0.3 -0.4 0.6 -0.4 -0.6 -0.5 -0.7 0.7 1.1 -0.3 -0.3 0.0 0.1 -0.3 0.5 -0.2 -0.4 0.5 0.5 -0.2
0.2 -0.5 0.6 0.0 0.1 -0.4 -0.7 -0.5 -0.4 -0.5 0.1 0.2 -0.9 -0.3 0.1 -0.1 0.2 -0.1 0.4 -0.4 0.0 -0.4 -0.1 0.9 0.2 0.4 0.2 0.3 0.7 -0.2 -0.2 -0.3 -0.2 -0.6 0.3 0.3 -0.5 0.7 0.0 0.4 -0.2 -1.4 0.5 -0.1 0.4 -0.1 -0.1 0.1 0.5 -0.1 -0.5 0.0 0.7 -1.2 -0.5 -0.6 -0.6 0.2 0.7 0.1 0.2 -0.7 -0.7 0.4 0.2 0.2 0.2 0.1 1.0 0.5 -0.1 0.3 -0.2 -0.1 -0.9 -0.4 -0.3 -0.2 0.5 -0.3 0.5 -0.9 0.1 -0.7 0.3 0.1 0.5 0.4 0.5 -0.4 -1.2 0.1 -0.5 0.4 0.7 0.1 -0.3 0.2 0.5 0.8
0.2 -0.6 0.3 0.4 0.0 0.2 -0.5 0.4 0.8 -0.5 -0.8 -0.2 -0.2 0.0 0.3 0.1 0.3 0.5 -0.1 0.4 -0.4 0.0 -0.1 0.2 0.1 1.2 0.1 -0.8 -0.7 0.0 0.1 -0.4 -0.4 0.3 0.3 0.0 0.2 0.2 -1.0 -0.6 0.6 0.3 -1.1 -0.5 -0.3 0.3 -0.2 -0.1 0.2 -0.1 0.4 0.1 -0.1 -0.1 -0.8 0.5 0.1 -0.3 0.1 -0.6 0.3 0.5 -0.1 -0.3 0.3 -0.4 0.9 -0.2 -0.9 -0.2 -0.7 -0.2 -0.1 0.3 0.0 0.1 0.3 -1.1 -0.1 -0.4 -0.4 0.3 0.4 0.2 -0.4 -0.3 0.0 0.9 0.2 -1.0 0.4 -0.4 -0.2 0.3 0.1 0.3 -0.6 0.7 0.7 0.4
0.6 0.7 0.0 -0.4 -0.5 0.0 -0.5 -0.7 0.1 0.1 0.3 -0.5 0.0 0.0 -0.8 0.3 0.2 1.2 0.1 -0.1 0.6 0.1 0.5 -0.2 0.1 0.5 0.3 0.1 -0.5 0.2 0.0 0.4 0.1 0.5 0.0 0.1 0.3 -0.5 -0.2 -0.3 1.0 0.0 0.3 0.3 -0.1 -0.8 0.5 -0.2 0.4 -0.7 -0.2 0.6 0.7 -0.7 -0.7 0.0 0.4 0.1 0.2 -0.5 0.3 0.6 -0.2 -0.7 -0.4 0.4 -0.9 0.0 -0.5 -0.1 -0.1 0.0 0.8 0.2 0.7 -0.1 -0.2 0.2 -1.4 0.0 0.1 -0.6 0.2 -0.3 -1.2 -0.1 -0.5 -0.3 -0.1 0.6 0.1 0.0 0.2 -0.9 0.6 -0.5 0.2 -0.6 -0.5 -0.2
0.9 0.3 -0.3 -0.1 -0.6 0.0 -0.3 0.4 -0.7 -0.2 -0.4 -0.4 0.4 0.1 0.3 0.6 0.6 -0.7 0.3 -0.9 0.0 1.0 -0.1 -0.2 0.1 0.0 0.0 -0.4 0.5 0.4 -0.1 0.2 0.3 0.5 0.2 0.3 -0.1 -0.5 -0.2 0.5 0.5 0.1 -0.3 0.2 0.8 0.7 -0.3 0.0 -0.7 -0.6 0.1 0.0 0.5 0.6 0.4 0.7 -0.3 -0.6 0.3 1.3 0.2 -0.6 0.1 0.7 -0.5 0.4 -0.3 0.6 0.4 0.2 1.0 -0.2 -0.3 0.9 -0.4 1.1 0.0 -0.5 0.0 0.1 0.1 -0.1 0.5 -1.2 -0.3 -0.1 0.9 -1.0 -0.2 -0.6 -0.3 0.3 0.2 0.7 -0.3 0.1 0.6 0.5 -0.2 0.6
-0.5 0.9 0.1 -0.1 0.1 0.4 0.9 -0.1 -0.2 0.3 -0.4 -0.8 0.4 -0.2 0.6 -0.5 -1.4 0.1 0.1 0.8 0.3 0.2 0.3 -0.2 0.0 -0.7 0.3 -0.4 -0.2 0.3 0.5 -0.5 1.0 -0.3 0.4 0.5 0.1 0.1 0.9 0.4 0.2 -0.9 -0.4 0.6 0.1 -0.5 -0.3 -0.2 0.3 0.2 479.7* 461.9* 447.0* 431.3* 417.2* 404.4* 390.3* 377.1* 364.0* 350.8* 338.5* 324.9* 310.5 295.6 280.7 264.1 247.5 229.8 211.3 193.0 173.5 153.5 132.1 114.7 95.6 77.6 61.7 47.7 34.9 23.7 14.0 6.5 1.0 0.0 -0.4 -0.3 -0.1 0.2 1.1 -0.7 0.2 0.9 5.9 11.9 17.7 23.3 29.8 36.5 44.7 53.2
60.6 69.7 78.5 87.6 97.4 106.6 116.1 126.0 137.3 147.0 157.4 168.3 177.7 188.9 198.0 206.6 215.1 223.8 229.8 236.1 241.4 245.3 247.7 248.9 248.1 246.1 243.1 237.3 229.5 221.5 208.8 197.3 183.4 168.0 150.8 132.9 115.3 96.8 79.5 61.0 46.9 32.2 20.5 9.7 0.7 -0.2 0.2 -0.2 0.1 -0.1 -0.4 1.0 0.4 -1.0 0.4 -0.7 -0.1 -0.3 1.9 9.6 17.0 24.4 33.4 42.0 51.5 59.4 68.1 77.9 87.8 96.5 106.1 116.1 125.1 134.3 142.6 150.8 158.9 166.1 172.5 178.5 183.2 186.7 189.1 189.7 189.5 189.2 186.3 182.6 177.1 171.7 164.8 157.4 149.7 141.2 133.9 126.5 118.0 111.3 104.2 99.3
94.8 89.0 85.9 83.8 81.1 79.4 77.2 77.6 78.1 78.7 79.1 79.7 81.1 82.3 84.7 88.0 89.9 91.9 96.1 97.7 102.4 105.0 108.9 112.9 116.6 121.3 125.0 129.3 133.9 138.4 144.0 150.2 155.8 161.9 168.6 173.9 179.8 184.0 189.9 196.8 201.9 207.7 214.3 219.6 226.5 232.7 238.5 246.0 251.7 256.5 261.5 265.0 269.2 272.1 274.4 275.3 274.7 273.1 270.4 266.8 262.4 255.9 247.7 239.1 227.7 214.9 200.9 185.9 169.0 151.7 134.5 116.0 98.3 81.8 64.7 50.4 36.2 25.1 14.3 4.8 0.6 -0.1 -1.0 0.1 0.1 -0.6 -0.3 0.3 0.7 0.6 0.6 1.7 5.8 13.0 20.2 26.0 35.2 43.1 50.5 59.2
67.8 77.4 86.9 96.6 106.1 116.8 126.7 137.7 147.8 157.3 167.7 178.6 188.2 198.2 207.4 215.4 222.2 229.2 235.9 239.7 244.2 245.6 246.6* 245.0* 242.9* 237.3* 232.8* 225.5 215.4 204.3 191.9 177.7 161.6 145.7 127.3 111.1 92.3 75.7 60.7 44.8 31.2 20.4 10.0 1.7 -0.4 -0.4 -0.5 -0.5 0.8 -0.3 0.5 -0.7 0.3 -0.6 -0.2 0.3 4.5 10.4 18.1 25.7 33.8 41.1 49.8 58.7 66.9 77.0 86.3 96.9 106.7 116.9 126.2 137.8 148.3 158.5 169.2 179.2 189.9 199.7 208.8 216.7 225.5 231.8 236.7 241.7 244.3 247.1 248.1 247.4 243.9 239.0 233.7 226.7 216.4 205.6 192.3 178.1 161.6 144.0 126.8 109.8
90.3 72.2 57.8 41.7 27.6 15.6 5.0 0.4 0.1 -0.3 -0.2 -0.2 0.5 -0.1 0.7 -0.4 -0.3 -0.2 -0.3 0.0 0.5 3.9 10.2 19.1 26.6 35.7 43.4 51.9 61.7 70.8 79.6 89.4 98.9 108.5 116.8 126.3 135.9 144.6 152.4 159.5 168.1 173.6 178.6 184.4 187.6 189.8 190.7 190.4 188.2 186.1 182.4 177.6 171.7 164.2 157.1 149.4 141.4 133.1 124.7 117.5 111.2 104.6 99.2 92.9 89.4 86.5 82.2 80.4 78.5 78.9 77.8 77.4 78.2 78.8 80.4 82.0 83.6 85.4 87.8 90.3 93.1 94.5 98.6 101.7 105.1 108.4 112.2 116.4 120.4 124.6 128.5 133.1 138.2 142.8 148.8 154.1 159.4 165.3 172.3 178.6
184.9 189.5 194.2 200.2 206.0 212.3 218.9 225.4 231.5 238.5 244.4 250.9 254.6 260.5 264.4 267.5 271.2 272.8 274.9 276.6 275.2 273.6 270.3 264.6 259.9 252.6 244.2 233.4 221.4 210.4 195.6 179.5 162.4 145.2 126.6 109.7 91.7 74.6 58.6 44.2 31.4 19.8 11.0 2.8 0.0 -0.4 0.6 0.6 0.3 -0.9 -0.2 0.5 0.0 0.6 -0.2 2.7 8.6 13.7 21.6 29.0 36.4 44.3 53.8 61.6 70.9 79.1 88.3 98.8 109.3 118.8 129.6 140.1 149.9 160.5 170.4 181.4 191.6 200.3 208.7 216.9 224.6 231.7 236.5 242.1 244.0 246.5 247.7* 246.9* 243.2* 239.6* 234.6* 226.2 215.2 205.3 193.6 177.6 163.1 145.1 129.7 110.9
94.2 77.3 59.4 45.3 32.8 20.1 10.8 2.1 0.7 -0.3 -0.5 0.3 0.6 -0.1 0.1 0.2 -0.2 -0.6 0.3 -0.2 2.7 10.4 17.2 24.4 31.6 39.9 48.7 57.3 65.7 74.9 85.1 94.9 105.3 114.5 125.9 136.7 146.9 157.0 167.8 177.1 187.5 198.5 205.8 214.7 223.5 229.8 235.9 240.6 245.8 247.1 248.3 247.1 246.5 242.4 237.4 230.9 221.3 210.1 197.9 184.5 169.8 152.0 135.1 117.2 99.6 81.1 64.8 49.2 34.3 21.5 10.7 1.4 0.6 -0.5 0.6 -0.1 -0.6 -0.3 -0.6 -0.1 0.5 -1.1 -0.6 0.4 -0.2 0.4 5.1 13.4 20.0 29.1 38.3 47.3 56.4 64.7 73.5 83.2 91.9 103.0 112.3 120.6
131.1 138.3 147.7 155.1 162.1 169.9 175.1 181.4 184.5 188.0 189.6 190.6 189.7 188.7 185.6 181.3 176.0 171.0 162.8 155.5 148.3 139.9 131.1 124.1 116.6 109.4 103.7 97.4 93.0 88.4 86.3 82.7 81.0 79.4 78.7 77.8 78.2 78.3 77.9 80.4 81.1 84.0 85.6 87.6 89.0 91.8 95.2 98.6 101.3 106.3 109.1 112.6 116.0 120.4 124.7 129.0 133.9 139.2 142.9 149.2 155.2 159.7 166.2 172.2 178.2 184.3 188.8 195.0 200.4 206.0 212.5 218.4 224.1 232.0 237.7 244.1 248.4 255.3 260.2 264.2 267.1 271.4 273.4 275.2 276.0 275.1 274.0 271.5 268.4 262.5 257.2 247.5 238.6 228.4 214.7 202.0 186.9 170.2 153.2 136.4
117.5 100.0 82.8 66.8 50.0 36.5 24.5 14.6 6.4 0.4 -0.1 0.8 0.0 0.3 -0.4 0.4 -0.4 0.6 0.4 0.9 -0.2 3.8 11.1 17.5 24.2 31.2 40.1 46.8 56.0 65.5 73.9 83.6 93.2 103.2 113.4 123.3 133.0 143.0 153.8 163.9 174.7 185.1 194.5 203.0 212.1 220.0 227.0 234.2 239.1 243.1 245.3 246.2 247.3* 246.9* 243.4* 239.0* 232.7* 225.2 215.4 205.0 191.2 176.8 162.0 145.1 127.8 110.2 92.5 75.8 60.0 45.0 30.7 20.7 9.8 1.6 -0.2 -0.4 -0.4 0.0 0.4 -0.1 0.2 -0.7 0.4 -0.6 0.3 -0.4 2.5 8.8 15.7 23.6 31.0 39.4 48.4 56.1 65.3 74.7 84.0 94.1 104.3 114.9
124.3 135.0 145.5 156.7 166.1 176.9 187.3 196.9 205.5 214.0 221.5 229.3 235.7 240.2 245.4 247.8 249.0 248.8 247.7 244.2 239.8 232.8 225.3 213.9 202.5 190.6 175.5 159.7 141.4 124.4 106.5 88.6 70.8 55.3 39.8 25.5 15.6 4.4 0.6 -0.3 -0.5 0.4 0.4 -0.4 0.1 -0.7 -1.0 0.5 -0.6 0.4 0.5 0.2 2.5 9.4 17.2 25.1 33.7 42.3 50.4 59.9 68.9 79.9 88.5 97.0 107.1 115.3 125.4 135.2 143.0 151.9 158.8 166.4 172.7 177.1 182.4 187.4 188.6 191.1 191.5 189.6 188.0 184.3 179.3 174.5 168.1 160.4 153.1 144.8 137.3 129.5 121.4 113.8 108.3 102.6 96.1 92.0 87.7 83.5 83.4 80.5
78.4 78.9 78.3 78.7 78.9 79.7 81.4 82.1 84.2 85.6 87.8 91.0 93.7 95.6 99.7 103.2 105.4 109.4 114.2 116.8 121.6 125.9 130.1 134.7 139.7 144.6 149.8 154.5 161.1 166.5 173.7 180.4 184.8 188.3 195.3 200.6 205.9 212.0 219.3 224.8 231.3 237.6 244.0 248.0 255.4 259.3 264.1 268.5 271.7 272.9 276.0 276.5 275.9 274.9 272.1 269.8 265.4 258.2 250.9 241.5 231.5 219.6 206.9 193.2 177.1 160.3 141.9 124.9 106.3 88.7 72.7 56.6 43.6 29.7 18.3 9.5 0.8 0.3 0.8 -0.1 -0.3 0.6 -0.6 0.2 -0.3 0.1 -0.4 0.3 1.2 7.9 13.4 20.8 27.0 35.1 43.6 51.1 60.3 68.8 78.7 88.2
97.4 107.9 117.3 127.8 138.3 148.6 159.0 169.8 178.7 188.7 197.3 207.7 215.1 223.0 229.9 236.3 240.9 244.6 247.3 248.3 248.2* 246.0* 242.9* 237.7* 232.2* 224.0 213.9 202.2 188.6 174.7 157.9 140.7 124.1 107.9 90.0 73.9 57.0 43.3 30.5 18.8 8.7 1.1 -0.2 0.9 -0.6 -0.4 0.0 -0.4 0.9 0.3 -0.4 0.8 0.7 -0.2 3.5 9.9 16.1 23.5 31.7 40.2 48.8 57.4 65.4 74.0 83.6 95.1 104.9 115.1 124.8 135.2 145.9 156.4 166.6 176.3 186.2 196.6 205.7 215.1 221.9 228.6 234.9 241.1 246.1 248.0 249.4 250.1 249.4 246.4 241.8 235.7 227.3 218.0 206.9 194.7 178.4 163.5 147.1 129.3 111.4 93.4
75.6 59.7 44.7 29.8 17.9 7.6 -0.3 0.0 -0.7 0.8 0.9 -0.1 1.0 0.4 -0.9 0.2 0.1 0.3 0.3 -0.2 0.6 5.7 14.2 21.2 28.3 39.1 47.1 54.9 64.6 73.8 84.1 92.8 103.1 111.7 121.7 129.9 138.4 147.8 155.3 163.1 168.8 175.1 180.6 185.9 188.2 189.2 189.3 191.5 189.2 185.7 183.0 178.0 172.9 165.3 157.7 150.7 141.8 134.3 126.2 119.0 111.6 105.1 99.5 95.2 90.6 86.9 84.2 82.1 80.2 79.9 78.3 78.2 78.0 79.4 80.6 79.7 83.2 84.1 87.0 89.2 91.0 93.7 97.2 101.7 103.0 106.8 110.4 114.1 118.7 123.3 126.5 131.2 135.4 141.2 145.5 151.1 156.1 162.5 167.8 173.5
181.1 184.0 190.1 195.2 200.6 208.0 213.2 219.0 225.1 231.9 237.9 243.7 249.2 255.7 260.1 264.4 267.8 271.4 274.7 275.8 277.5 277.1 276.3 274.2 270.6 266.2 260.6 253.9 246.3 235.6 223.2 212.2 196.9 181.3 165.3 148.0 130.5 112.5 94.8 78.4 62.6 47.0 34.4 22.4 12.5 3.7 0.1 0.4 -0.5 0.0 -0.6 0.5 0.1 0.3 -0.2 -0.4 0.5 -0.2 3.8 10.3 17.3 24.3 31.2 39.1 48.2 56.0 64.8 73.6 83.8 93.2 102.5 111.9 123.7 132.7 142.7 153.3 163.3 174.0 183.7 193.0 203.1 211.1 218.6 227.0 233.1 238.3 242.4 246.2 248.3 249.0* 248.3* 247.0* 243.1* 237.4* 230.5 221.4 210.6 199.7 186.7 170.8
154.9 138.1 120.5 104.0 85.9 70.6 55.2 40.1 27.3 15.8 7.2 0.0 -0.7 -0.5 0.2 -0.2 0.2 0.1 0.7 0.0 0.5 0.6 0.7 -0.2 3.0 10.9 16.6 23.8 32.0 39.4 48.0 57.0 66.0 76.0 84.5 94.8 105.0 114.9 125.7 136.8 145.6 156.1 166.7 176.9 186.9 197.0 206.9 215.9 222.6 228.8 236.9 241.4 245.4 249.2 250.4 250.7 249.3 247.6 243.4 236.8 229.5 221.2 209.4 197.2 183.0 167.9 152.0 134.2 116.9 98.7 79.8 63.9 48.1 32.9 21.2 9.7 0.1 0.3 0.5 0.4 -0.3 0.0 1.2 -0.6 0.0 0.0 0.8 0.3 0.1 -0.1 0.6 2.2 9.8 17.8 26.3 34.4 43.2 52.4 60.7 70.1
79.7 89.4 98.8 107.7 116.7 126.2 135.0 144.3 152.3 159.7 166.2 172.4 178.6 183.5 187.0 189.2 191.0 190.0 190.7 188.8 184.9 180.6 175.1 169.6 161.8 154.6 147.4 138.6 131.7 124.0 116.5 109.5 104.5 97.9 93.4 89.7 85.9 83.7 81.1 79.8 78.7 78.5 77.8 78.9 79.8 79.8 81.0 82.8 85.0 87.9 90.0 93.5 96.1 97.5 101.1 104.4 108.8 112.0 115.8 118.8 124.3 127.0 132.0 136.2 141.1 146.7 151.4 157.6 163.2 168.9 175.3 181.8 186.5 190.4 196.7 202.4 207.6 213.6 220.6 226.5 232.4 239.1 244.8 250.9 255.2 260.9 263.9 268.5 273.0 274.4 276.7 277.6 278.2 277.7 276.0 272.1 268.2 263.1 256.5 247.8
239.1 226.9 215.4 201.0 186.5 170.3 154.7 137.1 118.9 100.9 82.6 66.3 52.0 38.4 25.9 14.7 5.8 0.3 1.1 0.4 0.0 -0.1 0.2 0.2 -0.7 0.8 0.2 0.3 -0.2 1.2 7.4 13.2 21.1 27.6 34.7 44.1 51.5 60.3 69.1 78.7 88.0 98.0 108.0 118.6 128.1 138.4 148.6 159.1 169.3 179.0 188.1 197.6 207.2 215.3 223.0 229.9 235.8 241.8 245.7 247.5 249.8 249.9* 248.6* 246.7* 242.1* 236.2* 228.4 220.3 209.3 197.1 183.0 169.1 150.7 134.7 117.2 100.0 83.0 66.9 51.6 37.9 25.9 14.7 5.3 -0.1 0.2 0.4 -0.4 0.9 0.0 0.4 -1.2 0.1 -0.2 0.7 0.5 0.2 3.2 9.5 16.3 24.9
31.5 40.0 48.1 57.0 66.2 76.2 84.8 95.5 104.2 114.9 125.1 136.2 146.9 155.5 167.1 178.0 187.2 197.7 206.6 214.8 222.0 229.6 237.0 241.2 245.4 248.9 251.7 251.7 250.1 248.2 245.1 239.9 233.0 223.8 213.5 200.8 187.5 172.1 156.6 139.8 121.9 103.5 86.5 69.6 53.6 37.0 23.5 12.4 3.3 0.5 0.4 0.0 0.1 -0.1 -0.3 -0.5 1.6 -0.1 0.3 0.3 0.4 0.0 0.5 1.0 5.7 13.6 21.5 30.2 38.4 48.0 57.1 66.6 75.9 84.5 94.2 103.2 112.9 122.1 131.3 139.8 147.6 156.5 163.3 169.3 175.1 181.4 184.3 188.6 191.1 191.5 191.3 189.8 186.7 183.4 177.7 173.3 166.9 159.7 152.6 144.3
135.6 129.5 121.3 113.9 107.4 101.6 96.7 91.4 88.3 84.9 82.9 80.5 79.7 78.1 78.4 78.1 79.3 79.8 81.3 82.1 83.8 86.0 87.8 90.6 93.9 95.5 98.7 102.2 106.2 109.9 112.1 115.9 120.2 123.8 127.4 133.2 137.7 142.5 147.7 152.7 157.8 164.1 169.6 175.7 181.1 186.4 191.4 196.3 201.9 207.9 214.1 219.9 225.8 232.5 237.9 244.6 249.6 255.3 261.0 263.8 268.3 272.1 275.0 276.7 277.8 278.3 277.5 276.4 273.3 269.7 264.8 258.8 250.6 241.7 231.8 218.8 206.8 191.9 177.2 160.1 142.5 125.8 107.3 89.7 73.6 56.7 43.1 30.6 18.3 9.7 1.2 -0.3 -0.8 0.7 0.7 -0.2 0.2 -0.9 0.0 0.2
-0.4 -0.3 -0.1 2.8 8.9 17.0 24.2 31.7 39.6 48.0 55.8 63.2 73.8 82.8 92.1 102.7 111.9 121.8 133.7 142.6 153.1 163.5 173.6 183.1 193.1 202.0 210.5 218.8 226.6 233.3 238.9 242.7 246.9 249.7 250.5 250.8* 249.1* 246.6* 240.4* 235.5* 228.3 218.9 207.4 195.2 181.3 166.5 150.5 133.0 116.5 98.8 80.6 65.1 50.0 35.9 23.9 13.2 4.1 -0.1 0.1 -0.3 0.3 -0.9 0.0 -0.2 -0.2 0.1 -0.3 -1.6 -0.7 -0.1 2.3 9.0 16.2 24.3 31.8 39.5 48.0 57.6 66.2 75.7 85.0 94.9 104.6 114.5 124.7 135.0 146.7 156.5 166.6 176.7 185.9 196.7 204.7 214.7 222.0 228.8 236.7 241.0 245.9 249.3
250.8 252.6 251.3 250.0 246.1 242.5 235.2 227.8 217.0 206.0 193.2 178.5 162.7 146.6 128.8 110.8 93.4 74.2 58.5 43.8 29.4 17.0 5.8 -0.2 0.7 -0.2 -0.5 -0.1 0.5 -0.3 -0.8 0.1 -0.2 0.1 -0.8 -0.5 -0.2 0.2 2.6 10.1 18.0 26.2 34.8 43.3 52.2 60.8 70.0 80.3 88.5 98.2 107.8 117.2 125.9 134.9 143.2 151.4 159.2 168.0 172.2 179.5 182.4 186.8 189.3 191.3 191.3 190.2 188.6 185.8 181.2 177.0 171.2 163.9 156.8 150.3 141.7 134.0 126.4 119.1 112.7 106.3 101.5 95.2 91.3 87.1 85.0 81.4 80.0 79.1 79.9 79.4 79.4 79.0 79.2 81.5 83.3 84.2 87.5 89.8 90.4 93.6
96.5 99.5 102.6 106.0 109.3 114.2 116.5 120.0 125.3 129.4 132.8 137.6 142.4 146.8 152.4 158.7 163.4 169.8 175.7 181.8 186.9 191.7 197.5 202.6 207.8 214.9 220.2 226.4 232.4 238.1 243.6 250.4 254.8 260.0 265.2 269.3 272.3 276.2 277.3 279.9 280.0 279.1 277.6 276.0 271.2 267.8 262.1 255.5 247.1 236.8 225.9 212.7 199.7 184.1 167.8 152.4 135.0 116.4 99.0 82.9 64.8 51.1 36.4 24.7 13.8 5.8 0.6 -0.1 0.6 0.5 0.7 -0.5 0.4 0.0 0.1 -0.8 1.1 0.0 0.2 4.5 11.8 19.0 26.3 33.4 42.2 50.1 59.3 67.2 77.5 85.8 95.4 106.0 116.0 126.0 135.6 146.0 155.9 167.0 175.6 185.7
195.2 205.1 212.6 221.7 227.7 234.1 240.6 245.1 248.1 251.2 251.3 251.0* 249.4* 247.1* 241.7* 236.5* 228.5 219.1 208.1 195.9 181.7 165.2 150.4 133.3 115.6 97.9 81.9 65.0 50.3 36.0 24.2 12.8 4.3 0.0 -0.2 -0.1 0.1 -1.3 -1.0 0.0 0.0 0.1 0.2 -0.5 0.6 0.4 1.3 7.9 14.8 22.4 30.7 38.7 47.4 55.9 64.5 74.5 82.8 92.5 103.4 113.0 122.7 133.0 144.0 155.1 165.4 174.8 184.7 194.1 204.7 212.5 220.5 228.6 235.5 240.7 246.1 248.6 252.0 253.4 253.3 252.1 249.1 245.0 237.9 231.2 222.9 211.4 199.3 187.1 171.1 155.0 138.0 121.0 102.1 84.2 67.7 52.2 35.9 23.4 11.6 2.0
0.3 0.2 -0.8 -0.1 -0.1 0.0 0.5 -0.2 -0.3 -0.1 0.0 0.3 -0.9 -0.7 0.0 4.4 11.8 20.1 29.2 37.0 45.9 54.8 64.4 73.5 82.5 92.4 101.7 110.6 120.4 130.0 137.2 145.6 154.0 161.4 168.5 174.4 179.8 184.7 188.2 189.0 191.6 191.5 190.9 188.6 185.6 181.2 175.8 170.1 164.0 156.4 148.8 141.7 133.8 125.4 118.2 111.7 105.8 100.5 94.2 91.5 87.3 84.5 82.5 80.5 79.4 79.1 79.0 78.0 78.4 79.6 81.5 82.8 84.6 86.5 88.5 91.6 94.0 96.9 100.0 103.5 107.1 109.1 113.6 116.8 120.8 125.1 128.5 133.1 138.2 142.8 148.4 152.9 158.0 163.4 169.5 174.2 181.9 186.4 190.7 196.2
201.9 206.6 213.5 217.9 225.7 230.9 237.1 242.7 248.2 254.4 258.6 263.7 268.3 271.1 275.1 276.8 279.4 279.8 280.7 279.2 276.9 275.1 271.3 266.1 258.7 251.4 243.5 233.1 221.2 208.4 194.5 178.0 162.2 145.2 128.8 110.4 92.1 76.2 60.2 45.3 31.7 20.3 10.9 2.2 0.4 0.7 -0.2 -0.8 -0.5 0.0 0.4 -0.1 0.0 0.1 0.6 0.4 -0.2 5.8 12.8 19.7 27.0 35.8 43.4 51.2 60.6 68.8 78.0 87.1 97.0 107.2 117.5 127.4 137.7 147.7 157.7 168.6 177.4 187.1 198.1 206.1 214.6 223.7 228.9 236.6 241.2 245.6 248.6 251.3 252.7 252.1* 250.2* 247.6* 243.6* 237.0* 229.2 220.2 209.9 197.3 184.8 169.0
153.9 136.6 119.9 101.6 85.0 68.2 52.9 39.0 25.8 16.2 6.6 0.4 0.0 -0.3 -0.9 0.4 -0.6 0.0 -0.3 0.0 0.8 0.0 -0.1 0.5 -0.3 4.4 12.1 19.8 27.3 36.2 44.6 52.1 61.6 70.8 79.9 89.4 99.9 109.5 120.7 130.0 140.3 150.7 161.0 170.9 181.4 191.3 200.4 209.5 217.0 225.3 232.5 238.5 244.5 248.4 251.4 253.0 253.9 253.4 252.5 247.7 243.9 236.9 230.0 220.1 208.1 196.1 181.2 166.9 150.0 132.3 115.1 97.7 81.1 63.5 47.5 32.9 18.9 8.1 -1.2 -0.6 0.5 0.6 0.1 -0.2 0.3 1.2 0.1 0.7 0.7 -0.4 0.1 -0.4 0.2 -0.2 4.1 12.9 20.7 29.1 38.3 47.0
56.4 65.9 73.7 83.9 92.2 103.0 112.8 120.5 130.5 139.0 147.1 153.7 161.7 168.7 175.0 180.2 184.9 187.9 190.1 191.0 191.3 190.7 189.8 185.4 181.4 176.9 170.9 164.3 156.9 150.2 141.4 134.7 127.2 119.3 112.2 105.9 100.7 94.6 91.9 87.3 84.1 82.7 80.7 79.1 79.4 77.9 78.3 78.4 80.9 81.5 82.0 84.7 86.1 88.2 90.9 92.6 96.4 99.2 102.9 104.9 108.0 111.7 115.6 120.1 124.7 128.0 132.2 135.9 140.5 145.4 151.4 156.9 161.6 166.7 173.6 179.1 184.3 188.5 193.4 200.3 204.8 210.9 216.8 222.9 229.6 234.3 240.9 245.6 250.8 256.8 260.7 265.4 269.8 273.9 276.3 277.7 280.1 280.4 280.3 279.2
277.4 274.7 270.4 264.9 258.0 249.9 242.6 232.1 218.8 206.9 192.7 177.2 160.9 143.5 127.0 108.8 91.8 74.7 58.9 44.0 31.7 18.6 10.3 1.3 0.1 -0.3 -0.9 -0.5 0.2 -0.2 0.2 -0.4 -0.9 -0.1 -0.2 -0.4 0.7 4.6 12.4 19.4 27.7 34.9 43.1 51.4 60.0 68.7 77.9 87.8 98.2 106.4 116.9 126.3 137.9 147.9 157.3 168.0 177.3 186.3 197.2 204.5 213.3 222.3 229.4 235.7 240.8 245.3 248.6 252.3 253.3 254.2* 252.1* 249.6* 245.0* 239.6* 233.1* 224.0 214.9 203.4 189.2 175.9 160.3 143.9 126.7 110.2 92.5 76.1 60.0 44.7 31.1 20.6 10.4 1.0 0.5 0.7 0.8 0.5 -0.1 0.3 -0.2 0.1
-0.5 -0.8 -0.4 -0.8 0.2 1.5 8.3 15.0 23.0 30.2 39.3 47.8 57.3 64.8 74.5 84.0 95.0 103.9 114.0 123.2 134.1 145.5 155.4 165.3 174.9 184.5 194.7 203.5 213.7 220.5 228.0 235.4 241.1 245.5 249.3 252.4 255.3 254.7 254.1 252.5 249.3 243.9 237.1 228.6 218.8 208.1 195.4 181.4 164.9 148.8 132.7 115.4 97.0 78.8 63.0 46.5 32.4 19.6 8.9 0.5 0.3 -0.5 0.5 -0.2 -0.7 0.5 0.9 -0.5 -0.2 -0.3 -0.2 0.6 0.4 0.1 0.1 2.9 11.0 19.2 28.3 37.0 45.3 54.9 63.3 74.1 81.9 91.6 101.2 110.9 119.8 128.2 137.7 146.1 153.1 160.0 168.2 173.5 179.9 184.8 188.1 190.1
191.9 191.8 190.8 189.4 186.5 182.9 177.5 171.9 166.1 159.2 151.8 144.7 135.8 129.3 121.5 114.7 108.9 102.6 97.8 93.6 89.0 85.0 83.1 81.1 80.1 78.7 78.7 78.7 78.0 80.5 80.5 81.5 83.4 86.0 89.3 89.0 92.2 95.7 97.6 100.9 103.7 107.2 110.7 113.6 117.3 120.9 125.8 131.0 134.7 138.6 144.0 148.6 153.2 158.3 164.2 169.4 175.6 181.8 186.1 190.8 196.2 201.2 207.1 212.9 218.8 224.8 230.5 236.4 242.0 247.8 253.1 258.3 262.9 267.6 271.7 275.3 278.2 279.9 280.6 280.9 280.5 280.0 278.3 275.6 271.1 265.9 258.9 252.3 244.1 232.8 222.7 209.3 194.5 180.1 163.8 147.0 128.9 112.1 95.0 77.1
61.9 47.5 33.6 21.2 11.2 3.1 0.3 0.0 -0.3 -0.4 -0.1 -0.6 0.2 1.0 -0.1 0.0 0.1 0.3 -0.1 3.2 9.3 16.3 23.9 32.2 39.7 47.9 57.0 64.7 74.5 82.9 93.3 104.3 112.5 123.8 133.0 143.1 153.3 164.5 173.2 183.3 192.5 201.8 211.0 218.9 226.3 232.7 239.2 244.0 248.2 251.4 253.0 -0.6 0.2 -0.9 0.4 -0.3 -0.5 0.5 -0.3 0.0 -0.5 0.2 0.2 -0.1 -0.1 -0.8 0.6 -0.3 -0.1 -0.2 0.1 -0.1 -0.2 -0.2 0.1 0.8 -0.6 0.5 0.0 0.2 -0.3 0.5 0.4 -0.9 -0.9 0.8 -0.3 -0.1 -0.8 0.0 0.0 -0.3 0.6 -0.1 0.4 0.0 0.1 -0.1 -0.3 0.7
0.6 0.6 -0.3 -0.2 0.1 -0.2 0.3 0.8 -0.3 -0.2 -0.8 0.6 0.1 0.2 -0.3 0.0 -0.2 -0.3 0.3 0.6 0.6 -0.2 1.5 -0.3 0.0 -0.7 -0.1 0.1 -0.3 -0.1 -0.5 -0.2 -0.6 -0.2 -1.1 -0.4 -0.2 -0.1 0.6 -0.5 -0.4 0.4 -0.5 -0.2 -0.9 -1.5 1.1 0.4 1.0 -0.1 -0.7 0.2 -0.5 0.1 0.2 0.3 -0.4 0.1 0.2 0.7 -0.2 0.9 0.3 0.2 -0.3 0.2 0.3 -0.5 0.3 0.1 -0.1 -0.4 -0.1 0.3 0.8 0.1 -0.2 0.3 0.5 0.4 -0.1 -1.2 0.1 0.0 -0.6 0.0 -0.5 -0.2 0.6 -0.3 -1.2 0.5 -0.1 0.0 -0.9 -0.9 -0.2 -0.3 0.1 -0.1
0.2 -0.2 0.2 -0.3 0.2 0.3 -0.8 0.0 -0.2 0.0 0.9 -0.3 -0.1 0.1 -1.1 0.7 0.3 -0.1 0.4 1.3 -0.4 0.7 0.8 -0.4 0.2 -0.6 0.1 -0.3 0.3 -0.2 0.6 0.6 0.8 0.0 -0.2 -0.2 -0.3 -0.1 -0.5 -0.1 0.4 0.5 0.2 -0.8 0.7 0.9 0.4 -0.2 0.3 0.0 -0.8 0.6 0.4 0.3 0.3 0.0 -0.6 0.7 -0.2 -0.2 0.2 -0.8 -0.1 0.3 -0.1 -1.2 0.1 0.4 -0.6 1.1 0.1 0.0 0.2 0.5 0.1 0.0 0.2 -0.6 1.0 -0.8 -0.1 -0.4 0.1 0.0 0.5 0.0 -0.1 1.0 -0.5 0.0 -0.2 0.5 0.0 0.6 -0.4 0.2 0.3 0.0 0.2 -0.8
