-0.4 -0.5 0.5 -0.7 0.0 0.2 0.3 0.4 0.3 -0.4 0.3 0.2 -0.1 -0.5 0.4 0.9 -0.7 0.5 0.6 0.3 -0.3 0.1 0.1 0.0 0.2 -1.3 0.2 0.3 -0.1 0.3 0.5 -0.5 0.5 1.2 0.4 1.2 -0.1 0.1 -1.0 0.6 0.0 0.4 0.3 -0.6 -0.6 -0.4 0.4 0.2 -0.3 0.7 0.2 0.5 0.2 0.3 1.1 -0.5 -0.3 0.4 -0.5 -0.2 -0.7 0.7 -0.8 0.2 -0.9 -0.9 0.3 0.3 0.2 -0.5 -1.1 -0.1 0.0 0.6 -0.7 -0.5 -0.3 0.3 -1.3 0.6 0.2 0.6 -0.2 0.2 -0.1 0.8 0.6 0.4 -0.3 0.8 -0.6 -0.6 -0.2 0.5 0.0 -0.2 -0.9 -0.7 0.8 0.2
-0.2 0.3 -0.2 -0.2 0.7 -0.1 0.1 -0.4 0.4 1.4 -0.2 -0.1 0.4 -0.3 0.2 0.4 0.5 0.2 0.7 0.9 -0.2 -0.2 -1.3 -0.2 -0.2 -0.4 -0.1 0.6 0.2 -0.1 0.3 -0.6 0.5 1.1 0.2 -0.2 -0.6 0.0 -0.6 -0.2 0.8 0.3 -0.4 0.5 0.4 0.1 -0.7 -0.3 0.2 -0.3 0.8 -0.1 0.4 -0.1 0.4 0.9 -0.9 0.1 -0.2 0.4 -0.1 0.6 -0.2 -0.4 -0.1 0.5 0.5 -0.2 0.3 -0.1 0.4 -0.4 -0.3 0.3 0.9 1.1 0.2 0.4 0.2 -0.3 0.7 0.4 -0.6 0.3 0.6 -0.2 0.4 -0.2 -0.9 -0.3 -0.2 1.6 0.2 0.6 -0.2 -0.2 0.0 -0.3 -0.3 -1.4
0.3 0.0 0.2 -0.2 0.6 -0.1 -0.5 -0.2 -0.4 0.6 0.3 0.1 -0.1 -0.5 -0.7 1.0 0.6 -0.8 -0.2 -0.6 0.6 -0.1 -0.1 0.4 -1.2 -0.1 -0.1 0.4 0.4 0.4 -0.6 -0.2 -0.3 0.1 -0.4 0.4 0.1 0.3 0.8 0.5 -0.3 -0.4 -0.5 1.0 -0.4 -0.1 0.5 -0.5 -1.2 0.6 -0.6 0.0 -0.1 -0.5 0.2 -0.2 -0.7 -0.5 -0.1 0.4 1.2 0.1 -0.4 1.1 0.1 0.1 -0.7 -1.1 0.0 0.1 0.3 0.4 -0.6 0.1 0.0 0.6 0.6 0.1 0.4 -0.7 -0.1 0.6 0.6 0.0 0.7 -0.8 0.1 -0.1 0.3 0.3 -0.2 -0.7 0.0 -0.1 -0.4 0.6 0.1 -0.2 0.6 0.0
-0.6 -0.6 0.3 -1.1 -0.1 -1.1 0.6 0.1 0.7 -0.3 0.2 -0.1 -0.4 0.1 -0.6 -0.2 0.3 0.0 -0.2 1.1 0.0 -0.3 0.1 -0.3 -0.2 -0.2 1.0 0.0 0.1 0.3 1.0 -0.1 -0.3 1.2 -0.7 -0.2 0.3 1.1 -0.5 -1.2 0.3 -0.3 -0.2 0.2 0.1 0.1 -0.2 0.6 0.8 0.0 -0.2 0.4 0.2 -0.5 -0.2 0.5 0.0 -0.2 0.1 0.0 0.0 -1.0 0.9 0.1 -0.4 0.5 0.2 0.0 0.5 1.1 0.3 0.8 1.1 -0.5 -0.3 0.4 -0.9 -0.1 0.6 0.5 0.3 -0.9 1.2 0.3 0.4 0.2 -0.9 -0.7 -0.6 1.0 -0.4 -0.1 -0.1 0.3 0.3 0.1 -0.6 -1.6 0.1 0.1
0.6 -0.1 -0.3 0.2 -0.8 -0.5 -0.5 0.1 1.0 0.4 0.6 0.1 0.1 -0.2 -0.1 -1.2 -0.6 -0.6 0.4 0.3 0.6 0.8 -0.2 0.5 1.0 0.0 0.5 -0.1 -0.8 0.1 -0.4 0.1 -0.2 0.2 -1.1 1.0 0.7 -0.2 -0.5 0.0 0.3 0.2 0.2 -1.0 -0.6 0.7 0.1 -0.8 -0.4 -0.7 -0.5 0.6 -0.1 0.6 0.1 -0.8 -0.3 1.2 -0.4 -0.5 0.6 0.0 0.0 0.7 -0.9 0.2 -0.5 -0.7 -0.4 0.6 -0.1 -0.9 -0.6 0.8 0.5 -0.6 1.2 -0.2 -0.6 -0.1 0.5 0.8 0.5 -0.2 -0.3 -0.7 0.0 -0.3 0.1 -0.6 -0.3 -0.5 -0.6 -0.6 -0.5 -0.6 0.3 0.1 -0.7 0.3
0.1 0.7 -0.1 -0.1 -0.4 0.1 0.3 0.1 -0.1 0.3 0.0 0.1 -0.5 0.1 -0.5 -0.4 0.1 1.1 0.5 0.0 -0.1 0.5 0.7 0.6 -0.1 0.1 -0.2 -0.1 -0.4 -0.1 -1.1 -0.6 0.2 -0.5 0.3 -0.7 -0.2 0.2 -0.5 -0.4 1.3 -0.3 -0.4 -0.3 0.0 0.0 0.5 0.4 -0.2 -0.2 478.4 470.3 462.8 455.8 447.9 440.9 433.7 426.1 420.4 412.3 405.6 399.3 393.8 387.1 380.8 375.6 370.2 364.1 358.6 354.1 348.9 344.0 338.3 334.2 329.7 324.3 321.6 316.9 312.8 310.3 305.6 301.7 298.6 295.8 292.8 289.5 286.3 283.8 281.3 278.9 277.3 275.1 273.6 271.5 270.0 269.1 267.8 267.6 265.8 265.7
265.1 264.1 265.0 264.7 263.7 265.4 266.1 265.8 267.7 267.8 268.0 269.9 270.5 271.1 271.8 274.2 274.8 276.5 277.3 277.6 278.2 279.8 279.9 279.3 278.2 277.1 276.2 275.5 272.8 269.8 266.2 263.2 258.5 254.3 249.5 244.0 237.5 230.8 224.3 218.1 210.2 202.0 196.1 188.1 182.6 173.5 166.8 160.1 154.2 147.7 141.6 136.1 132.1 127.3 123.0 120.5 116.3 113.1 109.4 107.1 104.4 102.3 100.8 99.0 97.3 95.9 93.9 93.2 92.8 91.7 90.8 90.8 89.6 89.3 89.8 88.9 89.5 88.9 88.9 88.9 87.1 88.1 87.4 87.7 87.8 88.4 87.6 88.4 87.2 87.3 87.3 87.6 87.0 86.7 86.7 86.1 87.4 87.0 86.8 86.6
86.1 86.1 86.7 85.8 85.7 86.9 86.8 86.1 86.1 85.9 86.5 85.5 85.7 85.8 86.2 85.3 85.5 85.1 85.1 85.1 85.6 86.1 85.5 85.7 86.1 86.8 87.4 86.9 88.2 88.2 89.8 89.8 90.7 92.0 93.5 94.4 96.5 98.0 99.8 101.8 104.1 105.5 108.3 110.7 112.3 116.3 118.5 121.4 124.4 127.6 130.5 133.3 135.3 138.3 140.1 141.3 142.8 143.9 144.1 144.0 143.0 142.4 141.4 138.6 135.4 134.8 131.2 128.3 125.3 124.3 122.3 120.1 117.3 116.4 113.9 112.1 111.1 110.0 108.9 108.2 106.1 107.4 105.8 106.0 105.0 105.2 104.9 104.1 105.1 105.2 104.4 104.0 104.9 105.0 105.6 105.7 106.7 106.4 106.2 106.5
105.2 106.3 106.5 107.0 107.3 107.3 107.8 107.0 107.2 106.5 106.1 105.7 104.9 104.7 104.1 104.2 103.2 103.0 103.7 102.3 101.8 101.7 100.3 100.7 100.4 99.9 99.8 99.3 99.2 97.9 98.2 97.3 97.9 97.1 96.0 96.5 95.6 96.3 95.4 94.2 94.8 95.3 94.7 94.0 94.4 94.2 94.4 94.0 93.7 93.1 93.6 93.7 93.7 94.2 93.6 94.9 95.1 95.8 96.3 97.0 98.2 99.5 100.1 101.8 102.8 105.1 106.7 108.1 111.6 113.1 116.2 118.4 121.2 125.7 128.1 131.4 136.0 139.2 143.8 148.7 151.4 155.5 159.1 162.1 164.6 167.7 168.5 169.7 169.7 168.4 167.7 165.2 162.4 158.5 154.4 147.6 142.8 137.1 130.9 125.5
119.3 113.5 107.0 102.0 97.4 92.6 88.2 84.5 80.8 77.2 75.7 72.0 70.4 68.4 67.0 64.8 63.4 63.1 62.3 60.4 59.8 60.5 60.4 60.4 60.8 60.2 62.2 61.5 62.0 61.9 61.1 62.6 62.7 63.6 63.7 64.5 64.2 64.8 65.4 65.4 65.9 66.8 67.8 67.1 67.9 67.3 68.0 68.7 69.1 68.6 69.7 69.8 70.6 70.7 70.8 70.6 71.2 70.9 71.1 70.9 71.4 71.6 72.4 72.8 72.3 73.1 73.6 74.0 73.8 74.2 74.2 75.1 74.2 75.5 74.7 77.1 77.3 76.4 77.9 78.2 78.9 80.5 81.3 83.4 83.9 85.0 87.0 88.9 90.9 92.7 93.9 96.4 99.1 101.4 104.8 107.1 110.1 113.0 116.2 118.5
123.3 124.9 127.6 129.7 132.9 134.3 136.7 138.4 138.8 138.5 139.0 137.6 136.4 134.9 132.7 131.0 127.8 125.2 124.2 120.9 118.8 116.9 114.5 112.2 111.0 109.1 108.4 106.8 105.8 105.4 103.5 102.9 103.5 103.4 102.5 101.9 102.7 102.3 102.6 101.2 102.2 101.9 102.0 103.0 103.3 102.9 103.3 104.3 104.2 104.1 104.6 104.6 104.1 104.6 105.2 105.5 104.7 105.0 105.1 104.2 105.0 104.2 104.2 102.1 102.3 103.2 101.2 100.6 101.2 101.4 100.6 99.5 99.8 99.4 99.0 98.7 98.6 98.4 98.2 97.7 96.8 95.7 96.6 95.3 96.9 94.9 94.3 94.0 94.9 94.6 94.5 94.1 93.3 93.9 92.9 92.4 93.4 93.1 92.3 92.6
93.2 93.2 92.4 93.6 92.1 93.7 94.3 94.6 95.3 95.2 96.8 98.1 98.5 100.3 101.6 102.2 104.8 107.3 108.4 111.5 114.2 116.2 119.6 123.4 126.6 129.3 133.9 137.4 141.1 145.7 149.2 152.9 156.8 160.0 163.4 165.3 166.5 169.6 170.0 169.8 168.7 166.9 164.4 160.6 157.4 152.4 146.7 141.8 135.6 129.8 124.0 119.1 111.5 106.7 101.5 96.4 92.3 87.2 83.3 80.0 76.1 74.6 70.9 69.6 68.1 65.4 64.4 63.3 63.3 61.8 60.2 61.2 60.9 59.3 58.9 61.5 60.4 59.5 61.3 61.8 60.3 62.5 62.6 62.7 62.8 63.8 63.6 64.5 64.7 65.0 65.8 66.4 66.7 66.9 67.8 66.7 67.7 68.1 68.9 67.5
68.7 69.1 69.6 70.9 70.2 70.3 70.9 71.4 71.1 72.3 71.1 72.5 72.5 72.9 73.4 72.7 73.2 73.4 73.2 73.3 73.6 74.6 73.4 74.2 75.3 76.3 76.1 77.3 77.3 77.7 77.9 79.6 81.3 81.5 82.1 84.2 84.6 86.2 88.9 90.4 92.6 94.3 96.3 98.8 101.1 104.4 106.0 108.6 112.0 115.9 118.3 120.4 125.9 126.9 129.9 132.7 134.7 136.2 136.8 138.7 138.4 138.6 138.5 136.9 134.7 133.5 132.0 129.8 126.4 124.7 122.4 120.5 117.9 115.7 113.5 112.1 110.7 108.8 107.4 107.3 105.5 104.3 104.3 102.8 102.5 103.1 102.4 102.6 102.6 101.8 102.4 102.1 102.5 102.7 102.7 102.3 103.3 103.4 103.9 103.3
104.2 104.2 104.3 104.6 104.8 104.4 105.0 105.1 105.7 105.4 106.1 105.2 104.6 104.1 102.8 103.3 103.3 101.7 102.5 101.7 101.2 100.4 100.3 99.5 99.5 99.2 98.8 97.9 98.6 97.5 97.7 97.5 96.8 97.8 96.4 96.2 95.6 95.6 94.6 95.2 94.5 94.2 94.5 94.4 93.5 93.0 92.3 92.6 93.2 93.1 92.1 92.7 93.2 92.4 92.7 92.7 93.6 92.8 94.1 94.9 95.3 96.6 97.3 97.7 98.6 99.9 102.1 103.4 105.3 106.7 109.9 112.1 114.6 116.4 121.2 123.5 125.8 130.3 133.5 136.9 140.8 145.3 149.1 152.9 156.3 159.3 163.0 165.4 167.5 169.4 170.7 169.6 169.7 167.2 165.6 162.3 158.0 153.6 148.0 142.7
137.5 131.4 126.2 118.6 113.0 107.7 102.3 97.0 92.4 88.2 84.9 80.6 77.1 74.7 70.7 69.3 67.5 66.2 63.5 63.3 61.9 62.2 61.4 60.4 60.5 59.5 60.1 60.2 60.7 60.1 59.5 61.2 60.6 61.3 61.8 63.2 62.8 63.8 63.7 63.4 64.7 65.2 65.0 64.9 67.4 67.4 67.0 67.3 67.9 68.1 67.4 67.7 69.1 69.7 69.8 70.0 69.9 70.7 71.2 71.0 71.6 71.8 71.1 72.3 71.6 71.8 73.2 71.9 72.8 73.5 73.5 73.3 73.3 74.3 74.6 74.6 74.5 74.7 75.8 76.3 77.3 77.4 78.7 78.4 79.1 81.3 81.7 82.7 84.3 85.2 87.2 88.4 90.9 92.5 94.9 97.2 99.8 101.3 104.9 107.5
109.9 113.3 116.7 119.8 123.5 125.3 128.3 131.8 132.9 134.8 136.6 137.8 138.8 139.1 138.4 137.6 136.9 134.8 133.2 131.6 129.1 126.3 123.7 121.5 119.0 117.8 115.8 113.7 111.9 110.0 108.9 107.6 106.5 105.3 104.2 104.2 103.7 102.5 102.6 102.5 102.6 101.5 101.6 101.6 101.8 102.0 103.1 102.3 104.1 103.4 103.8 103.7 104.4 104.4 104.8 104.9 105.2 105.2 105.7 105.4 105.2 106.3 105.4 105.8 106.1 104.3 104.0 103.4 102.8 103.1 102.3 102.0 100.7 101.4 100.4 99.5 99.7 98.9 100.1 98.1 98.7 97.8 97.5 97.0 97.9 96.5 96.4 96.5 95.9 96.2 95.2 94.5 95.2 95.3 94.8 93.9 94.6 94.2 93.4 93.5
93.1 93.0 93.2 93.2 92.8 92.8 91.6 92.5 93.3 92.9 93.8 93.9 94.6 95.2 96.5 96.9 97.6 98.1 100.1 100.7 103.4 104.2 106.1 108.4 110.2 113.4 115.9 118.3 121.4 125.8 128.9 132.2 135.8 140.2 143.1 147.1 151.0 154.3 157.9 162.5 164.6 166.5 168.6 169.7 170.2 170.1 168.3 166.3 164.3 160.8 156.2 151.9 146.4 141.2 135.1 129.7 123.9 117.6 111.5 106.4 101.0 96.0 91.5 86.8 83.5 79.8 76.6 73.6 71.0 69.3 66.9 65.0 64.9 63.6 61.7 62.0 59.8 60.6 60.4 60.0 59.7 60.2 60.2 59.6 60.1 61.2 61.4 60.9 61.2 62.5 62.4 62.9 63.4 64.2 63.5 65.2 65.1 66.0 65.4 65.9
66.9 67.5 67.4 67.6 68.7 68.9 68.8 68.9 69.9 69.9 69.7 70.8 70.9 70.8 71.2 71.6 71.2 71.1 72.5 71.4 71.7 72.0 73.1 73.6 73.0 74.1 74.5 74.7 73.7 75.2 76.1 74.9 75.0 76.9 77.1 77.5 78.2 78.1 79.4 80.9 82.1 83.4 84.7 85.4 87.2 89.5 90.0 92.8 94.3 97.0 100.2 102.0 104.2 106.9 109.4 113.0 115.0 119.0 122.1 124.6 127.4 131.0 133.4 135.9 137.2 138.1 138.7 139.8 139.4 138.6 138.4 136.0 134.4 132.8 130.3 127.8 125.8 124.3 120.4 118.7 116.5 114.4 113.3 110.8 110.2 107.6 107.0 105.6 105.3 104.7 104.1 103.5 102.9 102.1 102.9 102.4 102.9 101.6 102.3 101.8
103.2 102.5 102.6 103.7 103.5 103.9 104.0 104.8 104.6 104.8 104.9 105.5 105.8 105.2 106.0 104.9 105.4 105.5 105.1 105.2 103.8 103.3 103.7 102.7 102.7 102.3 101.5 101.3 101.5 100.7 100.3 100.3 99.2 98.6 98.7 99.3 98.5 98.9 98.0 97.7 96.7 95.8 95.3 96.1 95.2 94.9 95.5 95.1 94.1 94.6 94.9 94.4 93.4 94.0 92.3 93.0 92.7 93.4 92.2 92.3 92.6 93.1 92.2 93.2 93.2 93.5 93.5 94.8 95.3 96.1 96.8 97.7 98.4 100.0 101.8 103.0 104.9 107.0 108.8 110.8 112.9 116.6 118.8 121.8 125.2 129.0 132.6 135.5 139.6 144.1 147.1 151.3 154.6 157.9 161.2 164.8 167.3 167.8 170.2 170.7
169.9 169.5 167.4 165.8 161.2 158.1 152.3 147.2 142.8 135.9 130.1 123.5 118.4 113.2 106.8 101.5 96.6 91.6 87.1 83.8 80.0 76.1 72.9 71.8 68.7 67.6 66.1 64.2 62.8 60.8 62.0 61.1 59.8 59.4 59.9 58.6 60.0 60.2 59.3 59.6 61.3 60.5 61.2 61.4 61.0 62.9 63.7 63.1 63.3 64.9 63.8 64.8 64.7 65.0 65.8 65.2 66.2 67.2 67.1 67.3 69.3 68.8 68.5 69.6 69.7 69.7 70.3 70.0 70.2 71.6 71.1 72.0 70.6 71.3 71.6 72.3 72.4 73.2 73.2 73.1 73.6 73.9 74.0 72.9 74.2 75.0 74.9 76.2 75.7 76.6 76.7 77.7 79.0 80.0 80.6 81.5 82.3 82.8 85.1 85.9
87.9 89.5 91.8 93.0 95.9 97.8 101.0 102.7 105.3 107.3 111.5 114.1 116.0 120.3 123.3 125.8 129.3 131.2 133.5 135.8 136.6 138.7 138.7 139.5 139.7 138.3 137.1 136.7 134.1 132.5 130.1 127.6 125.7 122.6 119.6 118.0 115.8 113.6 112.2 111.0 109.6 108.1 106.9 106.0 104.9 104.0 103.9 103.8 102.7 102.8 103.0 102.0 102.7 102.6 103.1 102.3 102.6 103.8 104.2 103.7 104.3 103.6 104.6 104.5 104.9 104.2 105.1 105.5 105.9 105.8 105.9 106.3 106.7 105.3 104.7 105.2 105.5 105.1 104.1 102.9 103.2 102.2 102.5 101.6 102.1 100.4 101.2 99.7 100.1 99.5 98.4 97.7 98.2 97.8 97.4 97.7 97.2 97.0 96.0 96.1
95.8 96.1 96.0 94.8 94.8 93.4 95.3 94.3 94.1 93.8 93.3 92.3 92.6 92.5 92.7 92.2 92.8 93.1 93.0 93.1 94.4 93.2 93.6 94.8 94.8 96.5 96.1 97.3 99.2 98.8 101.4 102.5 104.1 106.5 107.5 110.2 112.1 115.5 117.0 120.5 123.4 126.5 131.0 134.0 138.2 140.6 145.1 149.0 153.5 156.2 160.5 164.0 166.2 168.5 169.9 170.6 171.2 170.8 170.1 167.4 164.0 161.1 155.9 150.5 146.1 140.2 134.9 128.6 122.0 116.3 110.7 106.4 99.6 94.8 91.3 87.2 82.5 79.9 76.0 72.8 70.7 69.1 67.5 65.0 63.1 62.7 61.4 60.6 60.6 60.0 59.0 59.1 60.1 59.3 60.4 58.6 59.5 60.3 60.2 61.1
61.5 61.2 63.2 63.7 62.4 63.5 63.4 64.3 64.7 65.1 66.2 66.6 66.2 66.9 67.4 66.6 67.8 67.6 69.0 69.3 69.2 70.0 69.5 69.5 70.8 70.4 70.9 70.3 71.6 71.4 71.7 71.4 71.8 72.2 72.7 73.5 72.2 72.6 73.1 73.4 73.6 73.8 74.4 75.3 75.3 75.5 76.7 77.1 77.2 79.0 78.9 79.6 81.2 81.7 82.8 85.3 85.8 87.1 89.3 91.0 92.1 94.9 97.6 99.5 102.5 104.4 108.1 110.4 113.1 115.9 119.9 122.4 125.2 128.3 130.7 133.0 135.4 136.7 138.7 140.3 138.7 139.5 138.8 138.3 135.6 135.9 133.3 131.7 129.0 125.5 123.6 122.2 119.7 116.6 115.1 113.9 112.2 109.8 108.9 107.8
106.4 105.5 105.3 104.2 103.7 103.9 103.6 103.1 102.5 102.2 102.0 102.3 102.9 102.2 102.6 102.7 103.5 103.4 104.6 104.8 104.4 104.5 105.3 104.6 105.7 104.8 105.4 105.9 105.9 105.1 105.6 106.1 104.8 106.0 104.3 104.2 105.1 103.1 103.0 102.7 101.9 101.1 100.4 100.9 100.3 100.7 99.8 99.6 98.4 98.5 98.5 97.8 98.0 97.1 96.9 96.9 95.8 97.4 95.2 96.3 96.0 94.9 95.0 95.0 94.5 94.4 93.6 93.8 93.1 92.6 92.9 93.2 92.9 92.9 92.5 92.8 92.5 93.0 93.3 93.2 94.7 93.5 95.3 95.5 97.0 97.1 98.8 99.2 100.5 102.3 104.0 105.3 108.4 109.4 112.2 114.9 117.6 121.1 123.2 127.5
131.0 134.1 138.8 140.9 145.3 148.7 151.7 155.7 160.5 162.9 165.1 168.6 169.6 171.1 171.4 172.0 168.9 168.2 167.0 161.8 157.8 152.9 148.1 142.3 136.5 129.7 124.2 118.5 112.5 107.1 102.1 97.2 92.0 87.9 83.5 79.9 77.2 73.3 71.9 68.5 67.1 65.0 63.5 63.0 60.9 61.6 59.5 60.2 59.4 59.1 59.4 59.8 59.4 59.1 59.7 60.5 59.8 60.8 61.7 61.2 61.9 62.9 62.6 63.3 63.6 64.3 64.0 64.1 65.9 65.3 65.6 66.9 66.5 67.0 66.9 67.7 68.3 69.0 69.1 68.5 69.2 70.0 69.5 69.8 70.3 71.3 70.4 71.7 71.9 71.4 71.4 72.1 72.3 72.4 72.9 74.3 73.8 74.2 73.8 74.7
74.1 74.9 75.7 76.7 76.3 76.7 77.2 77.4 78.9 80.2 80.7 81.3 82.3 83.2 85.7 86.4 88.6 89.3 92.0 94.0 95.7 97.7 101.7 103.8 106.3 108.1 112.0 114.5 118.1 120.1 123.0 125.5 128.0 130.5 133.5 135.7 138.1 139.6 139.1 138.6 139.8 139.2 137.8 136.2 134.5 133.0 130.8 127.5 126.0 123.2 120.9 119.2 116.6 115.2 112.0 111.8 110.2 108.5 107.1 105.8 105.1 105.8 104.5 103.7 103.1 102.8 102.3 102.9 103.1 102.1 103.0 102.6 103.1 102.6 103.7 104.3 103.4 103.8 104.7 104.1 104.0 103.6 104.8 105.9 105.1 105.5 104.5 105.7 105.9 105.7 105.9 105.2 104.8 105.4 103.8 104.5 102.8 103.6 102.5 102.5
101.6 101.6 102.1 99.4 99.9 100.0 100.2 98.5 98.8 98.9 97.8 97.8 97.6 97.6 97.1 96.7 95.9 95.7 96.8 94.8 95.0 94.5 94.7 93.9 94.5 93.5 93.4 92.7 93.0 92.3 92.8 93.1 91.9 93.6 93.1 92.9 92.7 93.6 93.6 93.5 94.3 94.8 94.9 96.7 96.2 98.1 98.5 100.1 101.4 103.2 105.6 106.4 109.0 111.2 113.5 115.5 118.9 121.0 125.6 129.2 132.0 135.9 139.4 142.3 146.9 151.4 154.7 157.9 160.2 165.2 168.2 170.3 172.3 170.8 172.1 171.8 169.8 168.1 165.6 161.1 157.4 151.8 145.7 141.3 135.6 129.6 123.8 116.9 112.0 104.5 100.9 95.2 91.3 86.4 83.2 80.0 76.9 73.2 71.6 68.9
67.5 65.1 63.1 62.5 61.0 60.2 59.0 59.7 59.9 58.5 58.9 58.2 59.3 59.8 59.5 60.1 60.5 60.4 61.3 60.5 61.7 62.3 63.1 63.8 63.5 63.6 64.2 64.6 64.7 64.8 66.1 65.7 66.6 67.0 67.3 68.2 68.2 68.4 69.4 68.8 68.5 69.3 70.3 69.6 69.9 70.9 72.1 70.9 72.0 72.4 71.6 71.8 72.2 72.2 72.8 72.4 73.1 73.4 74.8 73.3 74.4 74.3 75.0 75.2 75.5 76.3 76.6 77.8 78.9 79.4 80.1 81.4 82.0 83.5 85.9 86.2 88.5 89.6 90.8 93.1 94.5 97.5 100.2 102.3 105.1 107.5 110.0 112.3 116.4 119.6 122.5 124.9 128.1 130.7 133.2 134.7 136.2 137.3 139.1 139.6
139.5 139.6 138.1 137.6 136.7 134.0 131.1 129.7 127.1 125.1 122.6 120.1 118.4 116.8 114.3 112.7 110.2 110.6 107.9 107.2 105.6 105.7 104.3 104.2 103.4 103.2 102.9 102.5 102.7 102.4 102.6 102.6 102.4 103.2 103.6 103.5 102.9 104.1 104.5 103.5 105.1 103.6 105.2 105.6 106.1 106.3 106.0 106.4 106.8 107.0 106.3 106.7 105.2 104.9 105.5 104.6 103.3 103.4 102.2 102.6 102.7 100.9 101.3 101.1 100.5 100.3 99.5 99.1 99.1 97.9 98.4 97.4 97.4 98.2 97.0 96.6 97.0 95.9 95.7 95.7 95.7 94.7 94.9 93.7 93.8 94.1 93.6 93.8 93.8 92.2 93.2 93.0 92.6 92.8 92.3 92.9 92.9 93.8 92.1 92.8
93.9 94.6 94.0 94.7 95.7 96.9 97.2 99.2 100.7 101.2 103.4 103.8 105.8 108.7 111.0 112.3 115.3 118.5 121.2 124.0 127.7 131.6 134.6 137.9 143.0 146.0 149.1 154.0 158.0 161.5 164.6 166.9 169.4 171.2 172.9 172.7 171.5 171.7 169.4 166.6 163.2 159.7 154.7 149.7 144.0 138.7 131.7 126.4 120.5 114.4 109.5 104.1 98.1 94.0 88.6 85.9 81.8 77.5 75.2 72.3 69.5 66.9 65.7 64.7 63.3 62.0 61.1 59.7 59.3 59.3 58.8 58.3 58.1 59.4 58.9 59.3 58.9 59.1 60.5 60.6 61.4 61.0 61.6 62.4 62.6 63.8 64.2 63.6 64.9 64.7 65.6 65.8 65.8 66.4 67.6 67.6 67.6 67.5 69.2 69.0
68.9 69.3 69.3 69.9 70.4 70.2 70.4 70.5 70.7 71.2 71.7 70.6 72.4 71.7 72.9 73.2 73.6 73.4 72.9 74.5 73.6 74.8 74.0 74.7 74.5 75.5 76.3 77.0 76.3 77.6 78.1 79.8 80.3 81.7 82.3 84.3 84.8 86.5 88.0 89.5 90.8 93.0 95.9 98.1 99.6 102.5 104.0 108.1 110.3 112.2 115.8 119.1 122.0 125.0 127.4 129.6 133.7 134.6 136.4 137.6 139.2 140.6 140.8 140.8 138.8 137.9 137.1 134.5 132.7 131.2 127.5 125.1 123.6 120.7 118.7 117.4 115.1 113.8 111.2 110.1 109.0 107.8 105.6 105.3 105.3 103.5 103.2 103.2 103.1 103.5 103.3 102.7 102.5 102.5 103.7 103.4 103.7 102.5 102.8 104.5
105.3 104.7 104.3 104.1 104.5 105.5 105.7 105.4 106.2 106.8 106.4 106.0 105.8 106.2 105.8 106.6 105.0 105.6 104.0 104.0 103.6 102.9 102.6 102.1 101.6 101.4 101.5 101.5 100.1 100.5 99.4 99.1 98.9 98.4 98.6 97.5 97.4 97.2 96.5 96.1 96.4 96.4 95.5 94.9 94.8 94.7 94.4 94.3 95.1 93.3 93.1 93.1 92.5 93.5 92.2 92.4 92.3 92.9 92.7 92.5 92.8 93.5 93.7 94.8 93.9 95.5 96.5 96.5 96.2 98.1 99.6 100.7 101.8 102.8 105.3 107.0 108.9 110.2 113.8 116.2 119.2 121.6 125.8 128.8 132.0 134.9 138.9 142.2 147.0 150.4 154.3 157.0 161.7 164.1 166.3 170.5 172.3 172.5 171.9 172.7
172.1 169.4 167.7 164.4 160.2 155.6 149.7 144.5 138.4 132.3 127.4 120.9 115.5 109.3 103.5 99.5 94.6 89.4 85.6 80.7 77.9 75.7 72.4 69.8 68.4 66.6 63.8 62.7 61.9 60.3 60.4 59.8 59.1 58.0 58.5 58.5 58.8 58.7 58.7 60.0 60.1 59.5 59.6 61.2 60.7 60.9 62.1 61.8 62.5 63.2 63.8 63.9 65.1 65.3 66.3 66.0 66.3 67.0 66.8 67.7 67.2 67.6 66.8 68.1 69.0 69.3 69.4 69.9 71.2 70.3 70.6 70.7 71.3 70.7 71.8 72.8 72.5 72.7 72.1 72.0 72.9 73.4 73.1 73.3 73.2 73.7 75.3 75.0 75.8 75.6 75.8 76.5 77.6 77.8 79.3 80.0 80.0 81.8 83.0 85.0
84.8 86.6 88.3 89.9 92.7 93.4 96.0 98.8 101.5 103.4 106.5 108.5 112.0 114.3 117.9 119.5 123.7 125.8 128.7 131.4 133.9 135.7 136.9 138.5 140.0 140.7 140.3 140.0 138.6 138.1 136.1 133.6 133.2 129.7 127.7 126.1 122.7 120.0 118.9 117.0 114.4 112.7 111.9 109.7 108.7 107.4 107.7 105.0 105.6 104.4 104.8 102.4 103.6 103.3 102.3 101.7 104.0 103.3 102.9 102.8 103.8 104.1 103.5 104.1 105.0 104.1 105.1 105.6 104.3 104.8 106.7 105.7 106.5 106.3 106.8 107.1 107.3 107.0 105.8 105.4 106.3 104.6 104.4 103.3 102.9 102.9 103.0 102.3 101.6 100.9 100.1 100.9 99.6 100.4 99.8 98.3 98.9 99.2 97.5 98.0
97.8 97.4 96.9 97.5 96.4 95.5 95.3 95.1 94.8 94.8 94.0 95.5 94.4 93.8 94.4 94.2 92.6 93.3 92.4 92.4 93.0 92.6 93.0 92.5 93.3 93.3 92.4 93.6 92.9 93.9 95.3 96.2 96.0 97.2 98.3 99.1 101.7 103.0 104.1 105.7 107.8 109.9 112.0 114.1 117.4 120.5 123.3 127.3 129.1 133.4 137.6 141.6 144.8 148.8 152.6 156.4 159.8 163.2 166.5 168.6 170.8 171.8 172.8 173.4 173.2 171.5 170.4 166.5 163.4 158.9 155.1 149.1 143.0 137.5 130.6 126.2 121.1 113.8 108.7 103.4 97.7 92.8 89.3 84.0 81.1 77.7 74.0 70.8 69.7 67.2 65.7 63.2 62.3 61.7 60.6 59.8 59.0 58.9 58.6 58.8
58.5 58.6 58.4 60.0 58.3 59.6 58.4 59.7 61.0 59.9 61.9 61.2 62.6 62.4 62.8 63.3 64.4 64.2 65.2 65.2 65.1 66.6 66.0 66.5 67.7 68.1 67.9 68.6 68.6 68.2 68.7 69.3 70.2 69.6 69.9 70.0 70.5 70.4 71.4 71.9 71.8 70.9 71.4 72.3 73.3 72.5 73.4 73.2 74.1 73.2 73.5 -0.3 0.0 0.1 1.0 0.2 -0.5 0.4 -1.0 0.4 0.0 -0.5 -0.2 -0.3 0.3 -0.1 0.5 -0.3 0.9 1.1 0.2 0.7 0.0 0.3 0.3 -1.0 0.6 -0.5 -0.2 -0.2 0.4 0.0 -0.1 -0.1 -0.2 0.6 -0.5 0.1 -0.1 0.1 -0.3 -0.4 0.4 0.3 -0.4 -0.7 -0.2 0.1 -0.5 -0.5
-1.3 0.1 -0.4 0.5 0.3 0.1 0.1 0.3 0.1 0.2 0.6 -0.3 -0.6 0.0 -0.2 1.0 0.0 -0.5 0.0 0.0 0.8 0.2 0.5 0.1 -0.5 -0.1 -0.3 1.1 0.8 -0.2 -1.2 -0.3 -0.1 -0.3 0.2 0.2 0.4 0.3 -0.3 -0.2 0.4 0.2 -1.0 0.3 0.7 -0.6 -0.1 0.9 -0.1 0.7 -0.4 -0.1 -0.4 -0.1 0.1 -0.4 0.1 -0.3 0.5 0.0 0.5 -0.5 0.0 0.6 -0.4 0.6 -0.1 0.3 0.1 0.0 0.3 0.3 -0.3 0.6 -0.3 0.0 0.4 -0.7 0.1 0.3 0.5 0.4 -0.5 -0.6 0.1 1.0 0.5 -0.3 0.2 0.2 0.0 -0.2 -0.6 -0.6 0.3 0.0 0.0 0.5 0.5 -0.7
-0.1 0.0 -0.3 -0.1 -0.3 1.1 -0.1 0.5 -0.5 -1.0 0.6 0.3 -0.1 -0.2 0.4 0.3 -0.4 0.7 0.7 -0.1 -1.5 0.7 0.5 -0.2 -0.6 0.1 0.6 0.4 -0.1 -0.6 -0.9 -0.6 -0.6 -0.5 0.6 -0.5 -1.2 0.3 0.2 -0.1 0.3 0.0 0.5 -0.5 0.1 -0.5 -0.1 0.3 0.2 0.2 0.4 0.8 -1.0 -0.2 0.5 0.0 0.5 1.0 0.5 0.4 0.1 -0.2 -0.1 0.7 0.8 0.6 0.0 -0.6 0.0 -0.3 0.4 -0.5 -0.7 0.6 -0.1 0.0 0.0 -0.1 -0.3 -0.1 -0.4 0.3 -0.2 -0.7 -0.2 0.3 0.0 -0.2 -0.7 -0.4 -0.1 -0.1 0.6 0.4 0.2 -0.7 0.8 -0.1 -1.1 0.6
