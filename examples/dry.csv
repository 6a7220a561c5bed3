time (s),current (A),pulse (V)
0.000,-1.3,0
0.005,-2.1,0
0.010,-0.5,0
0.015,-0.6,0
0.020,-1.1,0
0.025,-1.2,0
0.030,0.8,0
0.035,1.2,0
0.040,-1.0,0
0.045,1.7,0
0.050,2.8,0
0.055,0.2,0
0.060,1.0,0
0.065,1.7,0
0.070,1.9,0
0.075,1.9,0
0.080,-1.0,0
0.085,1.1,0
0.090,0.8,0
0.095,-2.0,0
0.100,0.5,0
0.105,2.3,0
0.110,0.9,0
0.115,0.0,0
0.120,0.5,0
0.125,2.0,0
0.130,1.9,0
0.135,-1.9,0
0.140,1.8,0
0.145,-4.0,0
0.150,-1.4,0
0.155,470.9,0
0.160,439.3,0
0.165,414.6,0
0.170,391.4,0
0.175,362.4,0
0.180,345.9,0
0.185,328.8,0
0.190,307.6,0
0.195,293.8,0
0.200,282.9,0
0.205,270.7,0
0.210,260.5,0
0.215,251.0,0
0.220,240.6,0
0.225,236.9,0
0.230,237.3,0
0.235,232.1,0
0.240,231.1,0
0.245,234.1,0
0.250,233.0,0
0.255,236.2,0
0.260,241.1,0
0.265,246.1,0
0.270,255.4,0
0.275,263.1,0
0.280,266.5,0
0.285,270.9,0
0.290,278.1,0
0.295,278.2,0
0.300,274.0,0
0.305,265.4,0
0.310,254.5,0
0.315,240.2,0
0.320,221.0,0
0.325,203.5,0
0.330,184.3,0
0.335,164.3,0
0.340,147.1,0
0.345,134.0,0
0.350,127.7,0
0.355,114.8,0
0.360,110.6,0
0.365,103.0,0
0.370,104.7,0
0.375,101.8,0
0.380,103.6,0
0.385,104.6,0
0.390,105.9,0
0.395,108.1,0
0.400,113.6,0
0.405,121.1,0
0.410,125.7,0
0.415,132.0,0
0.420,142.5,0
0.425,150.5,0
0.430,153.7,0
0.435,156.2,0
0.440,158.0,0
0.445,146.7,0
0.450,141.2,0
0.455,128.1,0
0.460,119.4,0
0.465,113.0,0
0.470,103.1,0
0.475,99.2,0
0.480,96.0,0
0.485,95.6,0
0.490,91.1,0
0.495,90.9,0
0.500,92.8,0
0.505,98.2,0
0.510,101.8,0
0.515,103.8,0
0.520,112.9,0
0.525,120.0,0
0.530,132.0,0
0.535,143.1,0
0.540,155.7,0
0.545,167.1,0
0.550,182.7,0
0.555,190.4,0
0.560,194.6,0
0.565,195.2,0
0.570,189.8,0
0.575,175.6,0
0.580,164.4,0
0.585,145.2,0
0.590,127.4,0
0.595,111.7,0
0.600,103.6,0
0.605,92.9,0
0.610,88.5,0
0.615,83.9,0
0.620,80.6,0
0.625,81.5,0
0.630,78.0,0
0.635,82.8,0
0.640,92.3,0
0.645,95.9,0
0.650,102.3,0
0.655,110.4,0
0.660,123.5,0
0.665,137.9,0
0.670,149.7,0
0.675,162.0,0
0.680,175.7,0
0.685,185.9,0
0.690,189.1,5
0.695,185.5,0
0.700,174.8,0
0.705,163.3,0
0.710,147.2,0
0.715,131.9,0
0.720,113.1,0
0.725,102.0,0
0.730,93.5,0
0.735,84.1,0
0.740,78.6,0
0.745,77.0,0
0.750,75.2,0
0.755,77.4,0
0.760,76.8,0
0.765,83.9,0
0.770,90.1,0
0.775,99.4,0
0.780,107.2,0
0.785,114.4,0
0.790,127.0,0
0.795,139.7,0
0.800,156.8,0
0.805,167.8,0
0.810,177.1,0
0.815,180.3,0
0.820,181.4,0
0.825,177.7,0
0.830,164.4,0
0.835,146.5,0
0.840,130.7,0
0.845,117.4,0
0.850,102.2,0
0.855,94.7,0
0.860,84.3,0
0.865,82.0,0
0.870,77.9,0
0.875,75.9,0
0.880,77.7,0
0.885,76.9,0
0.890,79.1,0
0.895,81.7,0
0.900,88.5,0
0.905,94.6,0
0.910,99.2,0
0.915,109.5,0
0.920,117.7,0
0.925,126.4,0
0.930,132.6,0
0.935,139.9,0
0.940,141.6,0
0.945,138.5,0
0.950,134.4,0
0.955,128.0,0
0.960,115.4,0
0.965,110.0,0
0.970,101.6,0
0.975,96.7,0
0.980,88.3,0
0.985,89.7,0
0.990,86.1,0
0.995,84.1,0
1.000,84.9,0
1.005,89.9,0
1.010,93.8,0
1.015,98.3,0
1.020,102.8,0
1.025,109.9,0
1.030,115.9,0
1.035,130.1,0
1.040,141.3,0
1.045,154.0,0
1.050,166.5,0
1.055,181.6,0
1.060,191.6,0
1.065,194.0,0
1.070,193.2,0
1.075,186.6,0
1.080,172.7,0
1.085,154.8,0
1.090,136.8,0
1.095,121.1,0
1.100,111.3,0
1.105,99.8,0
1.110,88.0,0
1.115,83.7,0
1.120,80.5,0
1.125,73.8,0
1.130,76.5,0
1.135,79.6,0
1.140,83.5,0
1.145,89.6,0
1.150,98.0,0
1.155,106.6,0
1.160,113.4,0
1.165,124.7,0
1.170,138.9,0
1.175,151.3,0
1.180,163.3,0
1.185,177.1,0
1.190,188.1,0
1.195,189.0,5
1.200,183.5,0
1.205,174.8,0
1.210,163.2,0
1.215,146.1,0
1.220,129.4,0
1.225,114.5,0
1.230,103.4,0
1.235,90.5,0
1.240,83.8,0
1.245,78.7,0
1.250,75.5,0
1.255,77.6,0
1.260,77.7,0
1.265,78.1,0
1.270,84.5,0
1.275,92.3,0
1.280,94.4,0
1.285,104.3,0
1.290,113.4,0
1.295,127.7,0
1.300,142.5,0
1.305,153.4,0
1.310,165.7,0
1.315,176.5,0
1.320,180.0,0
1.325,183.2,0
1.330,176.4,0
1.335,166.2,0
1.340,153.6,0
1.345,136.0,0
1.350,120.8,0
1.355,106.6,0
1.360,94.5,0
1.365,87.1,0
1.370,81.6,0
1.375,76.5,0
1.380,75.3,0
1.385,76.0,0
1.390,75.7,0
1.395,76.3,0
1.400,81.3,0
1.405,85.1,0
1.410,94.0,0
1.415,97.9,0
1.420,105.9,0
1.425,114.6,0
1.430,122.1,0
1.435,131.9,0
1.440,137.3,0
1.445,141.6,0
1.450,144.1,0
1.455,137.1,0
1.460,128.4,0
1.465,121.5,0
1.470,113.5,0
1.475,107.5,0
1.480,99.7,0
1.485,93.9,0
1.490,88.1,0
1.495,86.9,0
1.500,83.3,0
1.505,84.4,0
1.510,86.8,0
1.515,89.3,0
1.520,92.0,0
1.525,96.3,0
1.530,106.9,0
1.535,114.2,0
1.540,119.1,0
1.545,134.5,0
1.550,144.7,0
1.555,161.0,0
1.560,171.3,0
1.565,186.3,0
1.570,189.6,0
1.575,193.7,0
1.580,191.9,0
1.585,180.4,0
1.590,168.5,0
1.595,149.3,0
1.600,137.2,0
1.605,119.3,0
1.610,108.8,0
1.615,95.8,0
1.620,89.4,0
1.625,81.5,0
1.630,77.6,0
1.635,78.8,0
1.640,79.3,0
1.645,81.0,0
1.650,81.1,0
1.655,88.3,0
1.660,96.5,0
1.665,103.5,0
1.670,113.2,0
1.675,124.2,0
1.680,137.9,0
1.685,153.4,0
1.690,165.1,0
1.695,178.0,0
1.700,186.3,0
1.705,189.9,5
1.710,184.2,0
1.715,176.4,0
1.720,164.1,0
1.725,145.0,0
1.730,130.5,0
1.735,113.8,0
1.740,103.1,0
1.745,92.5,0
1.750,83.9,0
1.755,80.7,0
1.760,75.9,0
1.765,75.9,0
1.770,75.9,0
1.775,77.7,0
1.780,82.3,0
1.785,87.6,0
1.790,95.4,0
1.795,102.9,0
1.800,109.3,0
1.805,124.0,0
1.810,137.7,0
1.815,150.9,0
1.820,163.2,0
1.825,173.3,0
1.830,182.4,0
1.835,183.3,0
1.840,178.2,0
1.845,169.1,0
1.850,155.6,0
1.855,144.6,0
1.860,127.3,0
1.865,112.3,0
1.870,99.6,0
1.875,89.8,0
1.880,80.9,0
1.885,76.8,0
1.890,77.3,0
1.895,73.8,0
1.900,74.4,0
1.905,75.2,0
1.910,77.3,0
1.915,81.3,0
1.920,88.0,0
1.925,92.8,0
1.930,103.9,0
1.935,106.4,0
1.940,120.1,0
1.945,124.9,0
1.950,133.5,0
1.955,143.8,0
1.960,141.1,0
1.965,142.1,0
1.970,136.9,0
1.975,130.9,0
1.980,118.1,0
1.985,112.0,0
1.990,104.7,0
1.995,97.2,0
2.000,91.8,0
2.005,90.1,0
2.010,83.4,0
2.015,87.0,0
2.020,87.3,0
2.025,84.6,0
2.030,89.5,0
2.035,93.4,0
2.040,97.9,0
2.045,106.1,0
2.050,113.3,0
2.055,122.5,0
2.060,135.9,0
2.065,152.0,0
2.070,163.1,0
2.075,172.3,0
2.080,186.5,0
2.085,192.8,0
2.090,195.3,0
2.095,192.3,0
2.100,182.4,0
2.105,170.0,0
2.110,150.1,0
2.115,135.7,0
2.120,119.9,0
2.125,105.3,0
2.130,96.6,0
2.135,86.5,0
2.140,82.9,0
2.145,81.0,0
2.150,78.3,0
2.155,77.5,0
2.160,79.5,0
2.165,84.4,0
2.170,88.5,0
2.175,95.7,0
2.180,101.3,0
2.185,112.8,0
2.190,125.1,0
2.195,136.8,0
2.200,150.7,0
2.205,164.2,0
2.210,176.7,0
2.215,187.3,0
2.220,190.5,5
2.225,189.1,0
2.230,183.8,0
2.235,170.0,0
2.240,155.6,0
2.245,133.8,0
2.250,121.6,0
2.255,106.6,0
2.260,94.2,0
2.265,85.6,0
2.270,79.2,0
2.275,75.2,0
2.280,75.1,0
2.285,74.3,0
2.290,74.3,0
2.295,81.6,0
2.300,85.5,0
2.305,91.7,0
2.310,97.0,0
2.315,106.3,0
2.320,119.3,0
2.325,133.0,0
2.330,144.9,0
2.335,157.7,0
2.340,169.6,0
2.345,179.4,0
2.350,186.6,0
2.355,182.8,0
2.360,180.1,0
2.365,167.4,0
2.370,154.1,0
2.375,132.8,0
2.380,122.3,0
2.385,106.0,0
2.390,95.8,0
2.395,88.4,0
2.400,81.0,0
2.405,75.7,0
2.410,75.9,0
2.415,74.4,0
2.420,74.6,0
2.425,76.6,0
2.430,81.3,0
2.435,87.5,0
2.440,89.4,0
2.445,96.5,0
2.450,104.6,0
2.455,112.1,0
2.460,120.0,0
2.465,128.2,0
2.470,134.6,0
2.475,142.7,0
2.480,142.4,0
2.485,140.1,0
2.490,133.5,0
2.495,125.5,0
2.500,116.0,0
2.505,106.4,0
2.510,99.5,0
2.515,96.1,0
2.520,91.4,0
2.525,86.9,0
2.530,84.4,0
2.535,84.2,0
2.540,82.1,0
2.545,84.1,0
2.550,89.6,0
2.555,91.7,0
2.560,100.2,0
2.565,107.1,0
2.570,116.9,0
2.575,124.3,0
2.580,137.3,0
2.585,148.0,0
2.590,164.3,0
2.595,174.7,0
2.600,186.4,0
2.605,195.8,0
2.610,194.7,0
2.615,192.0,0
2.620,184.9,0
2.625,170.0,0
2.630,155.9,0
2.635,140.0,0
2.640,125.9,0
2.645,111.0,0
2.650,96.8,0
2.655,90.4,0
2.660,83.7,0
2.665,78.9,0
2.670,76.9,0
2.675,75.6,0
2.680,77.7,0
2.685,80.2,0
2.690,88.4,0
2.695,92.4,0
2.700,101.1,0
2.705,108.0,0
2.710,121.2,0
2.715,134.0,0
2.720,145.3,0
2.725,158.7,0
2.730,172.2,0
2.735,182.5,0
2.740,190.7,5
2.745,189.3,5
2.750,186.9,0
2.755,175.6,0
2.760,161.2,0
2.765,144.9,0
2.770,128.7,0
2.775,112.6,0
2.780,100.3,0
2.785,88.0,0
2.790,82.8,0
2.795,76.1,0
2.800,77.1,0
2.805,73.0,0
2.810,74.4,0
2.815,78.1,0
2.820,80.8,0
2.825,88.2,0
2.830,90.7,0
2.835,101.5,0
2.840,114.6,0
2.845,123.5,0
2.850,136.4,0
2.855,150.2,0
2.860,162.1,0
2.865,174.0,0
2.870,181.3,0
2.875,185.2,0
2.880,183.1,0
2.885,175.4,0
2.890,163.2,0
2.895,148.0,0
2.900,132.4,0
2.905,117.2,0
2.910,103.6,0
2.915,91.8,0
2.920,86.1,0
2.925,82.1,0
2.930,74.9,0
2.935,76.4,0
2.940,73.5,0
2.945,74.4,0
2.950,78.1,0
2.955,79.2,0
2.960,81.7,0
2.965,89.3,0
2.970,97.4,0
2.975,100.9,0
2.980,109.4,0
2.985,118.2,0
2.990,127.0,0
2.995,131.2,0
3.000,139.3,0
3.005,144.5,0
3.010,141.1,0
3.015,136.6,0
3.020,127.8,0
3.025,119.4,0
3.030,110.1,0
3.035,102.4,0
3.040,92.3,0
3.045,88.0,0
3.050,87.7,0
3.055,85.9,0
3.060,86.9,0
3.065,86.6,0
3.070,84.9,0
3.075,86.9,0
3.080,94.7,0
3.085,97.7,0
3.090,105.9,0
3.095,115.6,0
3.100,120.1,0
3.105,133.6,0
3.110,146.5,0
3.115,155.3,0
3.120,172.1,0
3.125,183.5,0
3.130,192.2,0
3.135,196.9,0
3.140,195.5,0
3.145,189.7,0
3.150,178.6,0
3.155,166.1,0
3.160,147.1,0
3.165,130.2,0
3.170,116.9,0
3.175,105.4,0
3.180,92.8,0
3.185,86.0,0
3.190,81.4,0
3.195,77.4,0
3.200,75.9,0
3.205,76.3,0
3.210,78.7,0
3.215,85.4,0
3.220,86.2,0
3.225,93.2,0
3.230,105.4,0
3.235,114.4,0
3.240,123.5,0
3.245,138.7,0
3.250,150.8,0
3.255,165.7,0
3.260,175.4,0
3.265,187.2,0
3.270,190.9,5
3.275,191.1,5
3.280,183.9,0
3.285,172.4,0
3.290,154.1,0
3.295,141.8,0
3.300,128.1,0
3.305,111.2,0
3.310,97.6,0
3.315,89.9,0
3.320,81.0,0
3.325,75.3,0
3.330,72.6,0
3.335,73.8,0
3.340,74.9,0
3.345,74.4,0
3.350,81.2,0
3.355,85.9,0
3.360,92.9,0
3.365,98.4,0
3.370,113.7,0
3.375,125.4,0
3.380,138.0,0
3.385,149.0,0
3.390,159.9,0
3.395,173.8,0
3.400,181.9,0
3.405,185.6,0
3.410,185.9,0
3.415,178.2,0
3.420,166.1,0
3.425,152.9,0
3.430,133.9,0
3.435,119.5,0
3.440,107.7,0
3.445,94.9,0
3.450,85.1,0
3.455,79.9,0
3.460,76.3,0
3.465,75.0,0
3.470,72.4,0
3.475,74.8,0
3.480,74.6,0
3.485,80.6,0
3.490,85.5,0
3.495,84.7,0
3.500,92.6,0
3.505,103.4,0
3.510,108.0,0
3.515,117.5,0
3.520,124.5,0
3.525,133.1,0
3.530,142.4,0
3.535,142.1,0
3.540,143.0,0
3.545,138.5,0
3.550,130.2,0
3.555,124.6,0
3.560,114.5,0
3.565,104.2,0
3.570,98.9,0
3.575,94.7,0
3.580,90.2,0
3.585,86.9,0
3.590,85.7,0
3.595,84.9,0
3.600,85.7,0
3.605,87.3,0
3.610,90.9,0
3.615,94.2,0
3.620,100.3,0
3.625,107.3,0
3.630,116.2,0
3.635,129.1,0
3.640,143.1,0
3.645,149.8,0
3.650,164.7,0
3.655,177.9,0
3.660,188.5,0
3.665,193.2,0
3.670,198.8,0
3.675,196.4,0
3.680,186.7,0
3.685,173.3,0
3.690,158.2,0
3.695,147.1,0
3.700,126.2,0
3.705,110.1,0
3.710,101.6,0
3.715,88.2,0
3.720,83.6,0
3.725,80.4,0
3.730,74.0,0
3.735,73.4,0
3.740,77.5,0
3.745,77.6,0
3.750,80.0,0
3.755,88.4,0
3.760,94.5,0
3.765,107.9,0
3.770,113.9,0
3.775,124.9,0
3.780,139.1,0
3.785,153.6,0
3.790,166.1,0
3.795,177.1,0
3.800,184.2,0
3.805,191.2,5
3.810,192.5,0
3.815,182.8,0
3.820,174.5,0
3.825,160.3,0
3.830,142.7,0
3.835,130.2,0
3.840,111.2,0
3.845,99.3,0
3.850,89.0,0
3.855,85.1,0
3.860,75.9,0
3.865,72.9,0
3.870,74.2,0
3.875,75.1,0
3.880,74.3,0
3.885,79.6,0
3.890,84.3,0
3.895,90.6,0
3.900,101.6,0
3.905,111.2,0
3.910,120.3,0
3.915,132.0,0
3.920,144.8,0
3.925,157.6,0
3.930,171.5,0
3.935,185.0,0
3.940,185.7,0
3.945,188.0,0
3.950,180.5,0
3.955,170.7,0
3.960,158.4,0
3.965,142.0,0
3.970,126.7,0
3.975,110.0,0
3.980,99.1,0
3.985,87.5,0
3.990,81.2,0
3.995,76.4,0
4.000,74.4,0
4.005,73.0,0
4.010,70.1,0
4.015,76.9,0
4.020,77.5,0
4.025,80.6,0
4.030,80.2,0
4.035,89.7,0
4.040,93.5,0
4.045,104.6,0
4.050,112.9,0
4.055,122.6,0
4.060,130.0,0
4.065,135.1,0
4.070,141.6,0
4.075,145.9,0
4.080,140.9,0
4.085,137.9,0
4.090,129.8,0
4.095,121.3,0
4.100,112.3,0
4.105,102.8,0
4.110,99.7,0
4.115,88.9,0
4.120,88.3,0
4.125,85.1,0
4.130,84.4,0
4.135,84.7,0
4.140,83.3,0
4.145,86.6,0
4.150,89.0,0
4.155,95.2,0
4.160,100.9,0
4.165,109.2,0
4.170,115.9,0
4.175,125.6,0
4.180,137.6,0
4.185,153.2,0
4.190,165.5,0
4.195,177.4,0
4.200,189.1,0
4.205,197.8,0
4.210,199.0,0
4.215,195.7,0
4.220,190.1,0
4.225,177.7,0
4.230,161.6,0
4.235,145.4,0
4.240,130.2,0
4.245,115.6,0
4.250,101.0,0
4.255,91.9,0
4.260,84.7,0
4.265,81.2,0
4.270,77.5,0
4.275,75.8,0
4.280,76.4,0
4.285,76.0,0
4.290,80.9,0
4.295,87.9,0
4.300,93.5,0
4.305,101.1,0
4.310,110.7,0
4.315,124.2,0
4.320,135.3,0
4.325,148.8,0
4.330,163.9,0
4.335,175.9,0
4.340,186.0,0
4.345,193.1,0
4.350,196.1,5
4.355,187.4,0
4.360,182.6,0
4.365,169.4,0
4.370,150.7,0
4.375,134.6,0
4.380,118.4,0
4.385,106.0,0
4.390,94.1,0
4.395,86.3,0
4.400,78.6,0
4.405,74.4,0
4.410,73.2,0
4.415,74.3,0
4.420,71.7,0
4.425,76.6,0
4.430,81.9,0
4.435,89.5,0
4.440,95.0,0
4.445,101.7,0
4.450,112.6,0
4.455,125.4,0
4.460,137.4,0
4.465,150.4,0
4.470,162.7,0
4.475,175.6,0
4.480,182.6,0
4.485,187.6,0
4.490,189.8,0
4.495,181.2,0
4.500,170.5,0
4.505,156.7,0
4.510,141.0,0
4.515,123.7,0
4.520,108.3,0
4.525,98.4,0
4.530,89.0,0
4.535,84.3,0
4.540,75.9,0
4.545,73.6,0
4.550,72.3,0
4.555,68.7,0
4.560,72.0,0
4.565,73.6,0
4.570,81.1,0
4.575,82.6,0
4.580,89.5,0
4.585,93.6,0
4.590,101.9,0
4.595,112.2,0
4.600,119.0,0
4.605,127.3,0
4.610,138.8,0
4.615,141.4,0
4.620,141.3,0
4.625,144.4,0
4.630,136.1,0
4.635,131.7,0
4.640,123.9,0
4.645,114.5,0
4.650,105.0,0
4.655,98.2,0
4.660,88.9,0
4.665,90.1,0
4.670,84.9,0
4.675,81.5,0
4.680,85.3,0
4.685,84.6,0
4.690,87.3,0
4.695,89.2,0
4.700,94.1,0
4.705,99.2,0
4.710,105.7,0
4.715,114.4,0
4.720,124.8,0
4.725,137.3,0
4.730,145.3,0
4.735,161.2,0
4.740,172.6,0
4.745,186.3,0
4.750,195.1,0
4.755,201.1,0
4.760,197.7,0
4.765,194.7,0
4.770,184.0,0
4.775,169.1,0
4.780,152.7,0
4.785,138.0,0
4.790,120.7,0
4.795,107.2,0
4.800,96.6,0
4.805,87.9,0
4.810,80.3,0
4.815,81.4,0
4.820,75.4,0
4.825,72.6,0
4.830,74.2,0
4.835,80.6,0
4.840,81.0,0
4.845,84.7,0
4.850,95.8,0
4.855,103.8,0
4.860,115.0,0
4.865,126.1,0
4.870,136.3,0
4.875,153.1,0
4.880,162.1,0
4.885,180.2,0
4.890,187.2,0
4.895,193.4,5
4.900,195.5,5
4.905,190.8,0
4.910,178.1,0
4.915,168.5,0
4.920,149.2,0
4.925,132.3,0
4.930,118.4,0
4.935,106.3,0
4.940,92.1,0
4.945,85.3,0
4.950,80.0,0
4.955,72.6,0
4.960,72.0,0
4.965,70.1,0
4.970,72.5,0
4.975,75.2,0
4.980,77.0,0
4.985,84.4,0
4.990,92.6,0
4.995,100.7,0
5.000,109.9,0
5.005,124.9,0
5.010,134.7,0
5.015,148.5,0
5.020,162.6,0
5.025,177.1,0
5.030,183.4,0
5.035,186.9,0
5.040,189.6,0
5.045,186.5,0
5.050,176.9,0
5.055,161.7,0
5.060,145.5,0
5.065,125.3,0
5.070,113.2,0
5.075,98.3,0
5.080,89.5,0
5.085,85.3,0
5.090,76.0,0
5.095,74.5,0
5.100,71.1,0
5.105,73.1,0
5.110,74.3,0
5.115,75.1,0
5.120,77.9,0
5.125,82.0,0
5.130,84.8,0
5.135,90.9,0
5.140,101.8,0
5.145,107.7,0
5.150,-1.3,0
5.155,-1.7,0
5.160,-0.9,0
5.165,-0.5,0
5.170,-0.3,0
5.175,0.3,0
5.180,-0.5,0
5.185,0.6,0
5.190,2.7,0
5.195,1.8,0
5.200,0.2,0
5.205,0.7,0
5.210,-1.2,0
5.215,-1.5,0
5.220,-0.2,0
5.225,-1.8,0
5.230,2.7,0
5.235,-0.7,0
5.240,-1.9,0
5.245,0.4,0
5.250,0.8,0
5.255,0.8,0
5.260,0.1,0
5.265,2.7,0
5.270,-1.2,0
5.275,-0.9,0
5.280,0.3,0
5.285,0.9,0
5.290,0.9,0
5.295,1.7,0
