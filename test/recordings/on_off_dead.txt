0.1 0.0 -0.2 0.4 0.7 0.3 0.6 0.0 -0.5 -0.4 0.1 -0.6 -0.9 0.1 0.1 0.4 0.5 -0.2 -0.1 0.1 -0.8 -0.1 -0.5 0.2 0.6 -0.3 0.1 0.6 -0.1 -0.6 -0.9 -0.2 -0.2 0.6 0.1 0.1 -0.1 0.4 0.6 0.3 0.2 -0.3 -0.3 -0.8 0.3 0.0 0.8 1.3 0.2 -0.2 0.0 0.6 0.1 0.1 -0.5 -0.3 -0.6 0.0 -0.2 0.4 -1.2 0.2 0.0 0.4 -0.3 -0.2 -0.5 0.4 -0.6 0.7 0.3 -0.1 -0.2 -0.4 -0.5 0.5 0.6 -0.1 0.0 0.0 0.2 -0.2 0.5 -0.7 -0.3 0.2 -1.1 0.8 -1.1 0.5 -0.4 1.1 -0.9 0.0 0.5 0.6 -0.1 0.8 -0.1 0.2
0.1 -0.7 0.7 -0.7 0.6 0.2 0.2 0.6 -0.2 0.3 -0.3 0.2 -0.2 -0.2 -0.1 -0.1 0.0 -0.1 -0.9 0.2 0.2 0.0 -0.5 0.7 0.3 0.2 -0.2 -0.4 -0.3 -0.3 0.2 0.3 0.1 -0.2 0.1 0.0 1.4 0.1 -0.5 0.5 -0.4 0.6 0.8 0.0 0.6 0.0 1.2 0.2 0.6 0.5 -0.2 -0.3 -0.2 -0.1 -0.7 -0.8 -0.7 0.3 0.3 -0.3 -0.5 -0.7 0.1 -0.1 -0.6 0.2 0.5 -0.5 0.2 -0.3 -0.4 1.1 0.5 0.1 0.1 -0.3 0.4 -0.1 0.7 -0.2 0.1 0.8 0.1 0.1 0.0 0.4 0.0 0.0 0.3 -0.7 0.0 -0.4 0.3 0.4 0.4 -0.3 -0.6 -0.3 0.4 -1.1
0.0 0.8 0.2 -0.2 -0.3 0.5 0.4 -0.3 0.2 0.7 1.2 0.8 0.5 0.1 -0.9 -0.5 -0.4 -0.2 0.1 1.0 -0.5 0.2 0.3 0.0 -0.4 0.3 0.6 0.2 1.3 0.1 0.2 0.7 0.6 0.6 0.7 -0.6 -0.3 -0.1 0.2 -0.9 -0.2 -0.9 -0.7 -0.3 0.2 0.5 -0.5 -0.2 0.2 0.4 0.4 0.5 0.1 -0.1 0.1 -0.3 0.3 -0.3 -1.1 -0.2 0.4 0.5 0.5 -0.2 1.4 0.9 -0.1 -0.3 -0.7 0.2 -0.6 0.2 -0.2 0.9 -0.2 0.3 0.5 0.1 -0.5 1.0 -0.2 0.0 0.0 -0.2 0.5 -0.1 0.3 -0.8 0.3 -0.1 -1.6 0.3 0.5 0.1 -0.9 0.5 0.3 0.1 -0.1 -0.4
0.3 0.2 -0.4 1.0 -0.8 0.0 0.5 0.4 0.3 -0.5 1.0 -0.4 0.0 0.0 0.0 -0.3 0.8 0.0 0.5 -0.8 0.3 -0.1 0.2 0.1 0.2 0.0 0.1 0.1 0.1 0.0 -0.2 0.2 -0.4 1.1 0.5 0.8 0.0 -0.6 -0.8 -0.4 -0.3 -0.2 -0.2 0.3 -1.2 0.9 -0.2 0.1 -0.9 0.1 -0.7 0.3 0.2 0.1 -0.1 -0.1 -0.2 0.5 0.0 0.1 1.2 0.1 -0.5 -1.1 -1.2 0.1 0.5 -0.5 -0.6 -0.1 0.1 0.5 -0.1 -0.3 0.4 -0.5 -0.7 -0.6 -0.2 -0.2 0.0 0.0 1.2 0.2 -1.1 -0.7 0.1 -0.4 1.1 -0.2 -0.2 0.1 -0.1 0.3 -0.1 0.2 -0.3 -1.4 0.2 0.8
-0.5 -0.3 0.4 -0.3 0.1 -0.1 0.3 -0.1 1.0 0.0 -0.1 -0.7 0.0 -0.5 0.3 0.3 1.4 -0.4 0.1 0.5 -1.0 0.3 0.9 0.0 0.0 0.6 0.1 0.2 0.4 -0.4 1.0 -0.2 0.0 -0.2 -1.3 -0.8 -0.2 0.0 0.6 1.4 0.4 -0.1 -0.3 0.7 -0.3 0.0 0.7 -0.1 -0.1 0.1 -0.8 -0.1 0.1 0.2 -0.2 -1.1 -0.4 0.4 -0.4 -0.5 0.3 0.3 0.1 0.3 0.4 0.3 0.2 1.0 -0.6 1.2 0.1 -0.4 0.4 0.5 -0.6 0.1 0.4 0.4 0.0 -0.5 0.0 1.1 -0.5 1.6 0.0 0.0 -0.3 0.1 0.1 -0.5 1.1 0.6 0.2 -0.7 -0.2 -0.1 0.4 0.0 -0.6 -0.1
-0.1 0.0 0.5 -0.4 -0.8 0.6 0.5 -0.6 0.4 -0.3 0.4 0.3 -0.7 -0.5 -0.1 -0.7 -0.6 -0.4 -0.1 0.0 -0.4 -0.1 0.6 0.3 0.2 -0.3 -0.3 -0.6 -0.4 -0.9 -0.1 -0.2 -0.3 -0.3 -0.6 0.4 0.3 0.6 0.2 -0.1 0.5 -0.6 -0.7 0.5 0.3 0.1 0.7 0.0 0.1 0.2 478.6 450.6 424.0 398.9 375.5 354.0 333.5 315.8 299.9 284.1 268.8 255.0 243.5 232.0 221.1 210.6 202.3 194.0 185.5 178.2 171.8 165.9 160.2 154.9 149.7 144.8 140.9 137.2 133.1 129.9 126.2 122.9 120.3 117.8 114.7 113.1 110.8 109.3 107.8 105.7 103.9 102.8 100.8 100.3 99.5 98.1 97.5 95.6 94.0 94.4
94.5 92.2 92.8 91.1 91.6 90.0 89.7 89.7 88.3 88.9 88.5 88.8 88.3 88.1 87.9 88.8 88.0 87.8 86.6 88.3 87.6 87.7 88.0 87.7 88.3 87.5 87.8 87.6 87.8 87.7 87.7 87.6 87.5 87.6 86.9 86.8 87.1 87.0 87.4 85.9 87.3 86.1 85.8 86.2 86.1 86.2 84.5 86.0 85.5 85.8 84.9 84.1 84.7 84.6 85.0 85.0 83.5 83.7 84.6 84.2 85.1 85.3 85.8 84.8 85.4 85.3 85.2 85.0 85.8 85.8 85.4 85.5 84.8 85.9 85.9 85.4 86.7 86.1 85.6 86.1 85.7 85.9 85.6 86.3 85.5 85.9 86.2 86.1 86.2 85.7 85.7 86.1 85.6 86.1 85.2 85.4 85.0 85.5 84.4 85.2
85.2 84.8 85.1 83.9 83.5 83.9 83.9 84.3 83.7 83.7 83.8 84.7 83.5 83.8 83.9 84.5 83.0 82.8 83.6 83.2 83.3 82.5 84.3 82.7 83.7 83.8 83.9 84.4 83.5 83.4 84.6 85.4 85.4 86.1 87.8 87.7 90.5 90.2 92.2 94.5 96.3 99.6 101.6 104.7 108.1 112.5 115.9 120.2 125.5 129.6 134.8 141.3 147.6 153.4 160.6 168.0 175.0 182.8 190.3 198.8 205.1 214.4 220.1 228.5 235.5 243.0 248.2 251.9 257.4 260.2 264.0 265.8* 266.0* 264.5* 262.7* 258.4* 254.3 246.6 239.5 229.9 218.3 206.3 192.0 177.1 159.6 142.5 123.9 107.1 88.6 71.7 55.6 42.2 29.2 17.8 8.8 1.5 0.1 0.3 -0.1 0.3
0.5 0.1 -0.6 0.3 1.1 -0.5 -0.4 0.1 -0.4 0.3 4.1 8.9 13.9 16.7 22.6 25.5 30.9 33.7 37.3 39.8 44.1 46.1 48.3 51.7 53.8 56.4 57.0 59.2 60.6 61.8 63.6 65.0 66.5 67.7 68.7 69.9 70.6 71.5 72.5 74.0 73.8 74.2 76.4 75.9 76.1 76.8 76.2 77.4 77.6 78.1 78.2 79.0 80.2 79.4 80.3 81.1 80.9 80.8 81.9 82.3 81.8 82.0 82.1 82.9 83.2 83.4 83.7 84.3 84.5 85.6 84.1 84.3 84.8 85.5 86.2 86.0 86.2 85.1 85.9 86.6 86.1 85.5 84.4 85.8 85.9 86.3 85.7 84.8 85.9 84.9 85.4 85.4 84.7 85.3 84.0 85.2 83.8 83.8 84.2 84.2
84.4 84.5 84.1 83.8 84.8 83.4 84.8 83.9 84.6 84.8 83.8 84.9 85.1 84.9 85.7 85.5 85.1 85.3 85.3 84.9 86.4 84.9 86.5 87.1 86.7 86.4 86.2 86.0 86.1 87.0 86.0 86.3 86.8 86.3 86.2 86.2 85.9 86.5 86.1 85.7 85.3 85.6 85.1 84.4 85.1 83.6 84.9 84.4 84.3 84.1 84.9 84.3 83.8 84.0 83.8 84.7 83.7 83.7 83.9 83.7 83.1 84.1 83.7 83.9 82.5 83.4 83.7 83.7 83.0 84.7 84.1 83.6 82.8 82.6 84.4 84.7 83.6 85.5 86.3 86.2 87.2 88.4 89.4 92.4 92.9 94.8 97.6 100.6 102.7 104.9 109.1 112.4 115.8 121.3 125.9 130.6 135.8 143.0 148.4 154.8
161.7 169.3 176.0 184.3 191.5 199.2 206.9 214.0 222.6 229.3 235.8 242.1 248.5 254.4 258.0 260.8 263.7 264.9* 265.7* 265.1* 263.0* 260.2* 255.0 249.0 241.1 231.2 220.9 208.1 194.3 178.1 162.4 145.2 126.7 109.7 91.4 74.5 58.8 43.1 29.7 19.2 9.9 2.3 0.3 1.0 0.2 -0.3 -0.1 -0.5 0.1 -0.4 -0.5 -0.5 -0.8 -0.6 -0.3 -0.2 3.2 8.3 11.8 16.6 20.4 24.9 29.0 32.0 35.6 39.6 42.1 45.4 47.9 50.5 52.4 54.9 56.7 58.8 60.8 62.2 63.5 64.8 66.4 67.2 68.3 69.8 71.4 71.0 73.0 72.7 73.7 74.1 74.7 76.6 75.8 76.6 76.6 77.8 77.5 77.6 78.2 78.9 78.6 79.2
78.8 81.5 80.5 81.1 80.9 82.1 81.5 83.0 82.5 82.4 83.1 82.6 84.0 85.7 85.5 84.5 84.7 83.9 86.0 85.2 85.4 85.9 86.0 85.3 86.5 85.6 86.3 85.4 86.5 85.6 85.4 86.0 85.2 85.4 86.6 85.3 85.9 84.6 85.4 84.3 85.0 84.6 84.7 85.0 84.5 84.4 83.8 83.5 85.0 83.9 84.6 84.1 84.3 85.0 84.7 84.6 84.3 85.3 85.3 84.6 84.8 85.0 86.0 85.1 85.5 85.7 85.7 85.3 86.0 85.6 86.5 85.6 85.6 86.1 86.1 86.6 85.9 86.7 86.4 86.3 86.2 85.8 87.1 85.9 85.9 86.5 85.0 86.5 85.5 85.3 84.7 84.5 84.4 85.0 84.8 83.7 83.9 84.3 85.4 84.7
83.9 84.2 83.7 84.0 83.6 84.0 83.3 83.3 84.8 83.4 83.4 84.2 84.5 84.7 83.8 83.1 83.4 83.1 83.6 83.5 83.3 84.3 84.1 84.8 84.9 85.2 86.2 87.7 89.5 89.9 91.0 92.7 95.1 97.0 99.6 102.4 105.1 107.4 112.1 115.9 120.2 124.3 129.8 135.2 141.0 147.1 152.7 160.2 167.3 173.7 182.4 189.4 197.4 205.5 212.5 219.7 227.9 234.8 240.8 246.7 251.8 256.7 260.2 264.2 265.9* 266.2* 266.5* 265.3* 262.5* 258.0* 252.1 245.3 237.0 226.3 215.3 200.5 187.8 172.0 155.5 136.7 119.8 100.9 83.7 67.5 51.9 38.1 25.3 14.8 7.1 -0.6 -0.5 0.2 0.3 -0.4 -0.3 -0.2 0.3 -0.6 0.0 0.0
-0.8 0.6 0.5 -1.2 4.5 9.6 13.7 18.5 21.8 26.0 29.5 33.5 37.4 39.6 43.9 46.3 48.2 50.9 53.7 55.6 58.6 59.9 61.0 62.5 63.6 65.8 66.1 68.4 69.1 69.4 70.6 71.8 71.9 73.2 74.4 74.8 75.9 75.4 76.3 77.5 76.4 77.0 78.5 78.4 78.4 78.8 79.5 80.0 79.1 80.3 80.3 80.7 81.1 81.4 81.8 83.0 82.4 82.9 83.6 83.3 83.7 84.4 85.0 83.7 84.6 84.8 85.0 85.4 85.0 85.4 85.7 86.5 86.6 86.2 86.5 86.9 85.4 84.9 85.5 86.3 85.4 84.4 85.2 85.3 85.5 85.1 84.5 84.6 84.6 84.4 84.9 84.7 84.5 84.6 83.8 84.7 84.9 84.1 85.3 84.8
84.5 84.4 84.4 83.9 84.3 84.0 84.5 85.7 85.3 84.8 85.8 86.1 84.3 85.2 85.8 85.9 85.6 85.5 85.9 86.7 86.5 85.9 86.2 85.7 86.2 85.6 86.6 86.7 85.1 86.1 86.3 85.9 85.0 86.1 85.6 85.6 85.4 85.1 84.2 84.8 84.4 84.2 84.3 84.2 84.2 83.8 84.2 84.3 84.3 85.0 82.8 83.9 83.4 84.2 84.3 83.5 83.6 83.9 83.8 83.6 83.7 83.1 83.8 83.0 83.4 84.7 83.2 82.5 84.3 84.3 84.1 84.7 85.3 85.4 85.6 86.0 88.0 88.9 89.5 92.4 93.6 96.7 97.9 101.0 103.2 106.1 110.1 113.6 118.5 121.5 126.9 132.1 136.4 143.4 149.7 156.0 163.2 170.7 176.7 184.1
192.2 199.6 207.0 214.5 223.2 228.7 236.8 243.5 248.4 254.0 258.5 261.6 264.6 267.3* 267.9* 267.8* 265.1* 262.8* 258.0* 252.2 246.1 236.5 226.7 214.8 201.8 186.1 171.9 154.4 136.2 119.3 101.0 84.0 67.9 51.5 38.4 25.7 15.6 5.1 0.4 -0.7 -0.8 0.5 -1.3 -0.8 -0.3 1.0 -0.2 -0.2 -0.2 0.7 0.3 0.7 -0.2 3.9 8.4 11.4 17.2 20.5 24.7 29.4 32.9 35.4 39.8 42.3 46.5 48.6 50.3 54.2 54.8 56.5 58.8 61.2 62.6 63.3 65.5 65.6 67.2 67.9 70.3 71.4 72.4 72.4 72.9 74.4 74.5 74.7 76.1 76.6 75.6 76.6 77.0 77.4 78.1 78.9 78.0 78.3 79.1 79.9 81.0 80.3
81.2 80.6 81.5 83.4 81.7 82.6 82.6 83.5 83.4 82.9 84.5 83.7 84.2 85.1 83.9 84.1 85.3 85.5 85.2 85.9 85.4 85.9 86.0 85.7 86.4 85.3 86.5 85.5 85.8 85.7 86.2 85.2 85.9 84.9 84.1 85.4 85.0 84.2 83.8 85.0 84.2 84.0 83.9 84.5 84.3 84.5 85.0 83.7 84.4 84.5 83.7 84.2 84.1 84.7 85.5 85.0 85.3 85.3 84.8 85.5 85.4 85.5 86.2 85.3 86.2 84.9 86.1 85.8 85.9 85.7 86.1 86.2 86.2 87.0 87.6 86.2 85.9 85.9 86.8 85.7 85.5 85.7 85.6 85.3 85.7 85.0 84.4 84.7 85.1 85.0 84.4 84.3 84.0 83.8 84.3 83.2 84.7 84.4 84.0 84.0
84.2 83.9 83.3 83.8 84.4 83.1 82.9 84.0 84.0 83.2 83.7 83.8 83.5 83.4 83.2 83.8 83.1 83.4 83.4 84.4 83.0 84.2 84.2 85.2 85.8 87.2 87.9 88.8 90.2 91.3 93.4 95.6 97.9 99.9 103.1 106.0 109.8 113.3 117.4 122.2 127.1 131.3 137.9 142.9 149.6 155.5 161.1 169.5 176.7 183.6 191.3 198.4 206.3 213.4 222.0 229.0 235.5 242.4 247.9 254.6 258.4 261.7 266.1 266.6 267.2* 267.4* 265.3* 263.8* 260.7* 254.4 248.4 240.2 230.0 220.0 207.1 193.6 178.1 160.7 144.2 126.9 109.0 92.2 74.5 58.9 43.4 30.4 20.4 8.4 1.5 -0.2 -0.6 -0.2 -0.3 -0.5 0.0 0.7 -0.9 0.0 -0.2 1.0
0.3 -0.6 0.1 1.5 6.1 9.6 15.0 17.9 22.5 27.2 30.5 34.7 38.4 40.9 43.5 46.3 49.3 51.6 53.0 56.8 57.9 58.7 61.0 63.4 64.9 65.8 65.8 68.1 69.2 70.5 70.4 71.1 72.3 73.9 74.2 74.2 76.1 75.8 77.2 76.9 77.1 77.8 77.7 78.9 78.3 79.3 80.6 79.1 80.2 80.8 81.0 80.5 81.8 81.6 82.4 82.8 82.9 83.3 83.7 83.9 84.0 84.2 84.1 84.4 84.4 84.8 84.6 84.8 84.1 86.3 85.6 85.4 86.0 85.2 86.6 85.8 85.9 85.6 85.8 85.3 86.1 86.1 85.9 85.6 85.4 85.2 84.1 84.9 85.2 84.2 84.6 84.1 83.2 84.5 83.3 84.0 84.3 83.8 84.3 84.3
84.8 83.9 84.0 84.7 83.7 84.7 85.1 84.0 84.9 86.3 85.1 84.6 85.5 84.9 85.9 85.3 85.9 85.8 86.3 86.6 85.1 85.7 86.7 86.8 85.9 85.5 87.0 85.7 87.0 86.4 85.9 85.4 86.2 85.9 85.0 85.5 85.3 85.0 85.3 86.0 85.2 84.9 84.5 84.3 85.1 84.5 84.2 84.6 83.7 84.2 83.3 84.3 83.8 83.6 83.3 84.1 83.9 84.3 83.1 83.9 84.3 82.6 83.7 83.7 83.5 83.3 83.8 82.9 83.8 83.6 83.8 82.8 83.8 84.4 84.9 85.3 87.5 87.3 87.9 89.6 91.0 93.2 94.1 95.6 99.0 101.8 104.4 107.9 111.5 114.9 119.4 124.3 128.8 133.5 140.8 145.7 152.0 158.8 165.9 172.1
179.3 186.8 193.5 202.3 209.8 216.5 224.7 231.3 238.2 244.7 250.2 255.5 259.9 263.5 266.0 268.2* 268.4* 267.9* 265.6* 264.0* 259.2* 255.5 248.0 239.7 229.8 218.7 206.2 191.3 176.6 160.2 143.2 125.5 108.0 90.4 73.6 57.0 43.5 29.7 18.7 8.5 1.1 0.0 -0.6 0.8 -0.4 0.1 0.4 0.3 -0.5 0.4 0.6 -0.3 0.0 -0.2 -0.3 0.3 3.8 8.5 14.1 17.7 23.0 26.7 30.0 34.4 36.8 39.7 44.3 46.3 50.4 52.2 52.8 55.6 57.5 58.8 61.5 62.3 64.1 65.2 66.5 67.1 68.6 69.6 71.1 71.2 71.4 73.5 73.5 74.1 75.1 74.8 76.4 76.5 76.6 77.6 77.9 78.8 78.0 78.5 78.4 79.6
79.6 80.4 80.4 80.8 82.1 82.1 81.9 81.9 82.5 82.5 83.1 82.1 83.8 84.2 84.6 82.7 84.4 84.4 86.1 85.3 84.0 85.6 84.9 85.1 85.2 85.8 85.8 84.7 84.5 86.2 86.5 86.4 85.8 85.8 85.3 85.3 84.7 84.9 85.2 85.6 84.3 84.9 84.6 85.2 84.2 84.2 84.2 83.7 84.8 83.0 83.6 84.0 83.7 83.8 84.7 84.7 84.4 84.7 84.2 85.0 85.6 85.7 85.1 84.9 85.8 84.3 85.8 85.0 85.5 85.9 85.9 85.6 86.4 86.9 86.5 86.8 86.1 86.5 86.2 85.7 86.4 86.7 85.9 85.6 86.2 85.1 86.4 85.8 85.7 85.6 85.3 85.8 84.6 85.1 84.6 84.7 84.5 84.0 84.0 83.1
84.7 84.8 83.3 83.5 83.9 83.9 83.8 83.4 84.8 83.7 84.0 83.5 83.6 83.6 83.9 83.0 84.5 82.7 83.4 83.5 83.8 83.8 83.4 83.3 82.4 84.5 84.0 84.9 85.4 86.3 88.0 88.8 89.7 91.4 94.2 95.5 97.6 99.3 102.1 104.4 107.4 111.1 115.3 120.8 124.3 128.8 134.3 139.7 146.4 152.1 158.5 165.7 172.3 178.3 187.5 194.5 201.3 209.6 216.1 223.8 230.3 237.6 243.9 249.1 254.8 259.8 263.2 266.6 268.3 269.4* 269.2* 267.7* 265.8* 262.5* 257.9 251.6 243.1 233.2 222.8 211.4 196.9 182.7 167.3 151.0 133.3 115.6 98.3 81.3 64.4 48.6 36.0 23.3 12.3 5.1 0.3 0.3 -0.2 0.2 -1.0 -0.4
-0.1 -0.1 0.2 1.3 -0.5 0.9 -0.3 0.3 -0.1 2.8 5.4 10.7 15.5 18.8 23.5 28.2 31.7 35.6 39.0 41.9 44.5 47.8 49.6 53.1 54.7 55.9 57.2 59.6 61.4 63.1 64.7 64.9 67.1 67.9 69.5 70.4 70.5 71.1 73.1 73.3 74.0 74.2 75.7 75.6 75.7 76.3 77.1 76.8 77.2 79.3 78.8 79.3 80.0 80.4 80.1 80.9 81.1 81.4 80.5 82.3 81.9 82.3 82.4 83.1 83.0 83.6 83.4 84.2 84.0 85.4 83.9 84.1 84.5 85.4 85.3 85.6 84.9 85.4 85.9 86.1 85.8 85.9 86.1 85.6 86.1 85.9 86.2 86.0 85.2 86.6 84.8 85.3 84.5 84.9 84.7 84.9 85.5 85.0 85.1 84.0
84.8 84.1 83.7 84.8 85.0 84.3 84.5 84.0 83.8 84.4 84.2 85.0 84.9 83.7 85.5 84.6 84.0 85.2 84.9 85.7 85.6 85.1 85.7 86.0 85.8 86.5 84.9 86.2 86.5 86.6 86.1 85.5 86.4 85.6 85.9 85.7 85.9 85.6 85.8 85.7 85.4 85.9 86.6 85.2 84.9 84.8 85.1 84.9 85.7 85.5 83.6 84.5 84.2 84.4 83.7 85.2 83.9 84.7 85.3 83.9 82.8 83.4 83.6 83.2 83.2 83.6 83.9 83.7 83.1 83.3 83.7 84.2 83.4 83.4 83.1 82.5 83.8 84.1 83.0 84.3 84.3 84.9 86.3 85.2 87.1 88.9 89.1 89.7 91.9 93.7 94.7 98.3 100.7 103.1 106.1 110.0 112.7 117.7 122.1 126.4
131.3 136.5 142.5 148.1 154.5 161.0 167.5 174.6 182.2 189.6 196.7 204.2 212.5 219.5 227.6 233.7 239.4 247.1 251.3 256.6 260.6 265.8 267.7 269.5 269.8* 269.0* 268.5* 266.3* 262.1* 258.0 251.3 243.2 233.0 223.5 210.3 197.5 182.8 167.5 150.2 131.6 115.5 97.6 79.9 63.5 49.6 34.8 22.3 12.5 3.2 0.2 0.3 0.4 -0.1 -0.7 0.0 -0.5 -0.1 -0.1 -0.2 -0.2 -0.3 0.3 0.0 0.6 0.9 5.1 10.1 15.2 19.4 23.3 27.7 31.9 35.1 38.8 42.4 43.8 46.6 49.3 51.8 54.1 55.9 58.7 59.6 60.9 62.9 64.0 65.6 66.1 68.1 69.8 69.9 70.9 71.3 72.6 73.8 73.8 73.7 75.4 75.5 75.8
76.4 76.6 77.1 79.1 77.8 78.7 78.2 79.8 80.3 80.3 80.2 79.6 81.3 80.4 82.5 82.6 82.8 83.2 82.4 83.1 83.9 83.7 84.2 83.9 83.8 84.4 84.6 84.7 84.6 86.1 86.0 86.2 85.4 86.6 85.4 85.4 86.9 85.7 85.6 86.1 85.2 85.5 86.0 84.8 85.6 84.5 85.4 85.5 85.4 84.9 84.2 84.7 84.1 84.6 84.9 85.4 84.4 83.9 85.0 85.0 84.1 85.2 83.9 84.4 83.5 85.0 85.1 83.9 84.5 84.8 84.8 85.0 84.5 85.1 85.0 86.3 84.4 86.1 86.0 86.3 84.9 86.5 86.7 85.8 85.7 85.9 86.6 86.1 85.5 86.5 85.3 85.9 85.4 86.8 85.8 85.3 86.4 85.5 86.3 84.9
84.8 85.1 83.5 85.1 84.7 85.1 84.8 84.5 84.6 83.8 84.3 84.8 83.2 83.8 84.0 84.1 83.4 83.9 83.3 83.2 83.3 84.0 84.2 83.8 83.0 83.1 83.3 83.4 83.4 83.8 83.9 83.8 83.8 83.6 83.5 84.2 84.3 84.3 85.2 86.0 86.5 87.0 88.8 89.2 92.3 94.0 94.9 97.6 100.3 102.8 105.7 108.9 111.9 116.2 122.1 125.5 130.2 135.9 141.2 147.5 152.8 160.6 167.2 174.1 180.6 187.9 196.0 203.2 210.9 218.2 225.3 231.1 239.2 245.1 250.9 255.4 260.6 264.5 267.6 269.5 271.1* 270.6* 268.8* 267.9* 264.1* 260.3* 254.5 245.2 238.4 228.2 217.5 204.4 190.8 175.0 158.6 141.2 125.1 107.5 89.0 73.1
57.0 42.7 28.9 17.6 7.9 0.0 0.4 0.7 -0.3 0.5 0.0 0.2 -0.8 0.5 0.3 0.0 0.5 -0.4 -0.3 -0.5 0.8 2.7 6.2 11.9 16.3 20.8 23.6 27.5 32.1 36.6 38.8 42.5 45.2 47.3 49.6 52.1 55.0 56.0 58.4 61.2 60.9 63.7 65.3 65.8 67.5 68.1 69.9 70.4 70.4 72.2 72.9 72.7 73.9 74.3 75.1 76.4 76.7 76.7 77.7 78.4 78.2 78.1 78.7 79.3 80.2 79.6 80.4 81.5 81.2 81.3 81.4 82.4 82.3 81.2 83.3 83.0 82.8 83.3 84.5 84.0 84.2 83.8 83.9 84.3 83.8 86.1 85.5 85.5 86.3 86.2 86.3 85.6 86.1 85.0 85.2 85.5 85.3 85.8 85.9 84.8
85.4 85.3 85.0 86.2 85.1 85.2 84.8 84.8 84.4 85.0 84.8 85.4 85.2 84.9 84.7 83.8 83.9 84.5 83.6 83.6 84.1 84.1 84.6 85.0 84.5 84.7 84.8 84.8 85.8 84.8 85.1 85.5 85.8 85.1 85.4 85.9 85.4 85.9 86.2 86.8 85.5 85.6 86.2 86.0 86.0 86.5 85.9 86.5 86.8 86.0 86.2 85.9 85.9 85.5 86.3 85.8 84.8 85.1 85.1 84.5 84.6 84.7 84.3 84.3 84.4 84.5 83.9 84.9 84.4 84.1 84.2 84.1 83.9 83.7 83.9 83.9 84.2 84.3 83.8 83.2 84.0 83.8 83.5 82.8 83.5 84.0 84.2 84.2 83.3 83.5 84.0 83.4 83.1 83.8 84.9 84.6 84.9 86.1 87.5 88.2
90.1 91.5 92.0 94.0 96.1 99.3 101.4 103.9 107.2 111.4 113.8 118.6 122.3 128.2 131.7 137.1 143.3 148.8 155.3 161.9 168.7 175.3 183.2 189.8 197.7 204.6 213.0 220.1 227.6 234.0 240.5 246.0 251.7 257.7 261.0 265.3 268.3 269.2 271.1* 271.0* 270.2* 268.3* 264.7* 260.5* 254.5 248.3 238.9 230.5 218.9 206.2 192.2 177.9 161.0 144.5 126.8 109.1 91.5 75.3 58.8 43.6 31.4 20.3 9.2 1.6 -0.3 0.5 -0.9 -0.3 -0.8 -0.2 -0.2 0.6 -0.2 0.3 0.1 0.6 0.2 -0.1 -0.3 -0.1 5.3 9.5 14.2 19.1 22.7 27.1 31.2 33.3 37.9 40.7 44.0 46.1 48.5 51.0 53.7 56.4 57.8 59.8 60.5 62.9
64.0 66.4 66.4 67.9 69.5 69.9 71.1 71.2 72.3 72.8 74.3 74.4 75.3 75.4 76.9 77.0 76.6 77.8 78.4 78.0 79.1 79.1 79.7 79.4 78.5 80.1 80.9 80.1 82.2 81.4 82.4 81.8 81.9 82.6 83.1 83.0 83.7 83.5 83.9 83.6 85.0 84.0 85.4 84.1 85.1 85.5 86.4 86.0 86.0 84.9 85.2 85.9 85.6 85.8 86.2 87.3 85.1 86.0 86.5 85.8 85.9 84.5 84.9 86.1 84.5 85.0 84.5 85.4 84.7 84.4 85.0 84.0 83.9 83.7 84.5 84.6 84.9 85.1 84.8 83.5 84.6 84.4 84.2 84.8 84.1 85.2 84.7 85.6 86.0 85.1 85.6 84.7 86.5 85.1 85.1 85.7 85.5 85.3 86.0 85.4
87.4 86.1 86.9 86.5 85.7 87.1 85.7 85.4 85.7 85.8 85.7 85.8 85.3 85.7 85.2 86.0 84.7 85.5 83.8 84.4 85.1 83.9 83.9 84.4 84.4 84.2 83.9 84.1 84.4 82.8 84.1 84.3 83.7 84.3 83.7 84.5 82.9 83.9 83.7 83.7 83.0 83.6 83.9 83.0 82.8 83.4 83.7 83.1 84.0 83.5 83.1 83.1 83.8 84.1 85.4 84.9 85.4 87.5 87.8 89.0 90.5 91.6 94.1 96.3 98.0 100.9 103.1 106.1 109.4 113.7 116.4 120.5 125.6 129.9 135.4 142.0 147.1 153.4 160.1 165.8 172.5 179.8 187.5 194.2 201.4 210.3 216.6 223.6 231.2 237.9 243.9 249.8 255.3 258.6 263.2 267.1 269.4 271.5 271.8* 270.5*
270.7* 268.5* 264.6* 259.9* 253.7 245.0 238.3 227.2 215.7 202.9 189.1 172.9 158.5 139.9 123.5 105.3 88.5 70.8 55.7 41.3 27.7 17.9 7.3 -0.1 0.4 -0.3 -0.5 0.4 -0.5 0.2 0.6 1.4 0.3 0.0 0.4 0.1 0.0 0.3 -0.1 0.2 4.5 9.1 14.1 18.8 22.4 27.1 30.5 34.2 37.4 41.3 44.2 47.7 49.5 50.5 53.6 56.0 57.5 60.1 60.6 62.8 64.2 65.6 66.7 68.0 69.3 70.7 70.9 71.4 71.8 74.1 73.8 75.8 74.4 74.3 77.2 76.5 76.8 78.8 77.4 78.3 78.5 78.7 79.8 79.2 80.8 80.2 80.9 81.2 80.7 82.4 82.2 82.5 82.9 82.9 83.0 81.9 83.0 82.8 85.0 84.7
83.8 83.7 85.4 85.9 85.5 85.3 85.4 86.0 85.9 86.6 85.7 85.8 85.9 86.2 85.9 85.6 85.8 85.7 85.2 85.0 86.1 85.2 84.9 84.2 84.3 84.7 83.8 85.1 84.9 84.1 84.2 83.5 83.6 83.8 85.1 84.5 84.9 83.9 84.5 84.1 84.1 83.5 84.6 84.0 84.2 84.2 85.2 84.8 85.3 85.0 85.1 85.2 85.5 85.0 85.1 85.0 85.6 86.1 85.7 86.3 86.7 85.5 86.2 86.4 86.4 85.2 86.2 86.5 86.3 85.9 85.5 85.8 86.2 85.9 85.7 84.7 87.1 84.8 86.0 85.2 84.4 84.7 84.5 85.2 84.9 83.4 84.8 83.6 83.3 83.9 84.4 83.8 84.6 83.6 83.5 83.9 84.1 84.0 83.2 83.8
83.6 83.2 83.7 83.5 83.8 84.7 83.6 82.6 83.3 84.7 83.1 84.7 83.5 83.9 85.2 85.5 84.8 86.1 87.8 87.0 88.7 90.3 92.1 94.3 96.8 97.8 100.9 103.6 105.5 110.0 113.6 117.3 121.3 125.8 131.2 136.5 141.7 147.2 153.7 159.3 166.3 173.1 180.5 187.6 194.5 202.6 209.7 217.0 223.1 230.0 237.0 0.0 -0.9 0.5 0.3 -1.0 0.0 -0.1 0.7 -0.2 0.6 0.3 -0.6 0.5 0.3 -0.5 -0.1 0.1 -0.8 1.4 -1.0 -0.1 0.2 -1.1 0.4 -0.2 0.1 -0.3 -0.3 0.0 -0.2 -0.1 0.2 0.7 0.0 1.1 0.3 -0.1 -0.2 0.0 -0.4 0.3 0.3 -1.1 -0.1 0.8 0.5 -0.2 0.6 -0.7
-0.6 -0.9 0.0 -0.8 0.5 -0.5 -0.4 -0.4 -0.9 0.8 0.9 0.0 0.1 0.6 0.1 0.9 1.2 0.4 -0.6 0.3 0.4 -0.1 0.5 0.4 -0.2 0.2 -0.3 -0.9 0.4 0.0 -0.5 0.8 -0.1 -0.4 0.7 -0.4 0.7 -0.5 0.4 -0.3 1.0 -0.4 -0.8 0.1 0.5 -0.4 0.1 -0.7 0.2 -0.2 -0.4 0.4 1.0 -0.3 0.3 0.0 -0.8 -0.3 0.1 -0.1 -0.9 0.8 -0.4 0.0 -0.3 -0.1 0.1 0.3 -0.1 1.2 0.1 -0.7 0.1 -1.0 -0.3 -0.5 -0.4 -0.3 -0.4 0.0 0.3 0.3 0.4 -0.1 0.3 -0.5 0.2 0.2 0.0 -0.5 0.0 -0.1 -0.1 0.7 0.0 -0.7 -0.2 0.1 0.2 -0.4
0.3 -0.5 -0.4 -1.4 -0.9 -0.6 -0.3 -0.1 -0.2 0.6 0.1 -0.1 -0.7 0.0 -0.5 -0.1 1.1 0.0 -0.2 0.3 -0.3 0.4 -0.5 -0.1 0.0 -0.3 0.3 -0.5 0.4 0.6 0.4 -0.5 -0.1 0.8 0.2 -0.9 -0.2 -0.4 -1.0 -0.1 -0.2 -0.1 -0.3 0.2 -0.4 -0.2 0.0 -0.5 -0.1 0.0 -0.1 0.2 0.7 -0.2 -0.3 0.4 0.2 0.5 -0.6 0.0 -0.3 -1.3 0.4 -0.1 0.7 0.5 0.4 0.8 -0.2 0.2 0.0 -0.3 -0.2 -0.3 -0.3 0.1 0.0 0.3 0.1 -0.1 0.4 -1.7 -0.2 0.3 -0.6 -0.1 0.3 -0.6 0.1 0.0 0.2 1.0 0.3 0.4 0.4 -0.2 0.2 0.8 0.1 -0.1
