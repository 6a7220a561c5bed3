time (s),current (A),pulse (V)
0.000,-2.2,0
0.005,-0.0,0
0.010,0.3,0
0.015,-0.6,0
0.020,1.9,0
0.025,-0.3,0
0.030,-1.9,0
0.035,-1.1,0
0.040,0.4,0
0.045,-0.6,0
0.050,-1.1,0
0.055,1.8,0
0.060,-0.9,0
0.065,-2.1,0
0.070,0.9,0
0.075,1.0,0
0.080,-2.3,0
0.085,-0.8,0
0.090,2.4,0
0.095,2.0,0
0.100,1.4,0
0.105,3.5,0
0.110,2.7,0
0.115,-0.3,0
0.120,0.8,0
0.125,0.8,0
0.130,0.0,0
0.135,1.8,0
0.140,0.1,0
0.145,2.2,0
0.150,-2.1,0
0.155,468.9,0
0.160,439.4,0
0.165,416.9,0
0.170,389.9,0
0.175,366.6,0
0.180,346.9,0
0.185,327.5,0
0.190,309.8,0
0.195,290.8,0
0.200,281.0,0
0.205,270.0,0
0.210,259.4,0
0.215,249.6,0
0.220,241.4,0
0.225,238.6,0
0.230,234.0,0
0.235,233.5,0
0.240,231.5,0
0.245,230.4,0
0.250,234.1,0
0.255,238.8,0
0.260,244.1,0
0.265,251.5,0
0.270,257.4,0
0.275,266.8,0
0.280,272.6,0
0.285,278.6,0
0.290,282.8,0
0.295,285.1,0
0.300,282.3,0
0.305,272.5,0
0.310,261.6,0
0.315,247.5,0
0.320,230.0,0
0.325,207.2,0
0.330,189.6,0
0.335,171.9,0
0.340,152.6,0
0.345,139.5,0
0.350,124.4,0
0.355,116.0,0
0.360,109.2,0
0.365,104.9,0
0.370,102.4,0
0.375,102.5,0
0.380,103.9,0
0.385,105.1,0
0.390,108.0,0
0.395,116.2,0
0.400,123.4,0
0.405,133.4,0
0.410,142.0,0
0.415,154.1,0
0.420,168.9,0
0.425,178.3,0
0.430,189.8,0
0.435,197.4,0
0.440,198.2,0
0.445,196.3,0
0.450,186.6,0
0.455,172.3,0
0.460,155.7,0
0.465,137.9,0
0.470,121.9,0
0.475,109.0,0
0.480,101.2,0
0.485,93.8,0
0.490,84.2,0
0.495,81.2,0
0.500,82.2,0
0.505,83.2,0
0.510,83.9,0
0.515,90.0,0
0.520,94.3,0
0.525,102.2,0
0.530,109.7,0
0.535,120.3,0
0.540,132.9,0
0.545,145.9,0
0.550,160.7,0
0.555,171.8,0
0.560,184.5,0
0.565,190.6,0
0.570,192.2,0
0.575,188.5,0
0.580,175.5,0
0.585,159.9,0
0.590,144.6,0
0.595,126.3,0
0.600,111.2,0
0.605,98.9,0
0.610,90.2,0
0.615,83.7,0
0.620,79.1,0
0.625,76.9,0
0.630,75.3,0
0.635,77.2,0
0.640,79.7,0
0.645,86.7,0
0.650,97.0,0
0.655,101.3,0
0.660,110.8,0
0.665,126.3,0
0.670,139.9,0
0.675,149.4,0
0.680,163.7,0
0.685,178.1,0
0.690,188.2,0
0.695,189.5,5
0.700,189.0,0
0.705,178.3,0
0.710,163.5,0
0.715,148.4,0
0.720,128.4,0
0.725,114.7,0
0.730,100.9,0
0.735,93.6,0
0.740,84.0,0
0.745,79.1,0
0.750,74.3,0
0.755,75.7,0
0.760,74.2,0
0.765,78.5,0
0.770,81.9,0
0.775,87.9,0
0.780,95.1,0
0.785,104.6,0
0.790,115.1,0
0.795,130.5,0
0.800,145.3,0
0.805,159.1,0
0.810,174.3,0
0.815,183.7,0
0.820,187.8,0
0.825,187.0,0
0.830,179.4,0
0.835,162.6,0
0.840,147.9,0
0.845,135.0,0
0.850,119.2,0
0.855,103.5,0
0.860,91.4,0
0.865,87.0,0
0.870,80.2,0
0.875,74.4,0
0.880,73.6,0
0.885,73.3,0
0.890,77.9,0
0.895,81.3,0
0.900,85.7,0
0.905,92.9,0
0.910,102.7,0
0.915,112.3,0
0.920,125.2,0
0.925,137.8,0
0.930,152.0,0
0.935,167.6,0
0.940,176.8,0
0.945,183.0,0
0.950,181.6,0
0.955,177.1,0
0.960,166.6,0
0.965,152.4,0
0.970,135.2,0
0.975,119.4,0
0.980,106.8,0
0.985,94.7,0
0.990,84.4,0
0.995,79.4,0
1.000,78.2,0
1.005,76.5,0
1.010,75.6,0
1.015,77.4,0
1.020,80.4,0
1.025,84.6,0
1.030,91.8,0
1.035,102.1,0
1.040,115.2,0
1.045,126.7,0
1.050,137.0,0
1.055,154.1,0
1.060,166.4,0
1.065,179.2,0
1.070,187.2,0
1.075,187.0,0
1.080,190.2,0
1.085,176.7,0
1.090,163.6,0
1.095,148.2,0
1.100,128.4,0
1.105,114.3,0
1.110,103.8,0
1.115,93.1,0
1.120,81.5,0
1.125,79.9,0
1.130,74.9,0
1.135,74.6,0
1.140,74.2,0
1.145,80.8,0
1.150,82.1,0
1.155,87.9,0
1.160,95.5,0
1.165,106.3,0
1.170,115.9,0
1.175,133.3,0
1.180,144.2,0
1.185,157.9,0
1.190,170.4,0
1.195,183.3,0
1.200,192.0,5
1.205,192.3,5
1.210,183.4,0
1.215,174.4,0
1.220,156.3,0
1.225,140.5,0
1.230,121.8,0
1.235,110.0,0
1.240,97.8,0
1.245,87.0,0
1.250,80.2,0
1.255,75.1,0
1.260,72.6,0
1.265,73.8,0
1.270,76.4,0
1.275,79.4,0
1.280,85.7,0
1.285,89.5,0
1.290,97.8,0
1.295,107.1,0
1.300,119.9,0
1.305,132.1,0
1.310,150.4,0
1.315,163.0,0
1.320,173.6,0
1.325,186.2,0
1.330,188.4,0
1.335,187.7,0
1.340,177.0,0
1.345,164.9,0
1.350,149.1,0
1.355,133.5,0
1.360,113.9,0
1.365,102.1,0
1.370,91.1,0
1.375,83.8,0
1.380,79.0,0
1.385,75.0,0
1.390,74.0,0
1.395,72.6,0
1.400,75.5,0
1.405,79.4,0
1.410,85.7,0
1.415,94.1,0
1.420,100.6,0
1.425,115.0,0
1.430,124.7,0
1.435,138.8,0
1.440,151.6,0
1.445,167.3,0
1.450,175.6,0
1.455,184.2,0
1.460,182.8,0
1.465,178.3,0
1.470,167.6,0
1.475,153.3,0
1.480,141.0,0
1.485,123.4,0
1.490,107.5,0
1.495,97.5,0
1.500,87.9,0
1.505,82.5,0
1.510,77.5,0
1.515,74.5,0
1.520,74.2,0
1.525,76.7,0
1.530,79.2,0
1.535,84.6,0
1.540,89.9,0
1.545,99.1,0
1.550,108.8,0
1.555,118.4,0
1.560,132.6,0
1.565,145.9,0
1.570,160.3,0
1.575,174.4,0
1.580,182.7,0
1.585,189.8,0
1.590,187.4,0
1.595,184.7,0
1.600,168.1,0
1.605,153.7,0
1.610,136.4,0
1.615,120.1,0
1.620,106.8,0
1.625,95.2,0
1.630,86.3,0
1.635,82.7,0
1.640,78.1,0
1.645,74.4,0
1.650,74.2,0
1.655,74.8,0
1.660,82.0,0
1.665,85.7,0
1.670,93.0,0
1.675,99.1,0
1.680,112.2,0
1.685,119.1,0
1.690,137.8,0
1.695,149.5,0
1.700,164.7,0
1.705,175.8,0
1.710,187.3,0
1.715,191.5,5
1.720,189.2,0
1.725,182.4,0
1.730,167.7,0
1.735,153.5,0
1.740,136.6,0
1.745,120.0,0
1.750,107.5,0
1.755,95.9,0
1.760,82.1,0
1.765,80.3,0
1.770,73.1,0
1.775,75.0,0
1.780,72.6,0
1.785,76.7,0
1.790,79.3,0
1.795,82.4,0
1.800,87.6,0
1.805,97.8,0
1.810,111.1,0
1.815,122.4,0
1.820,136.0,0
1.825,147.9,0
1.830,165.6,0
1.835,175.1,0
1.840,187.4,0
1.845,189.1,0
1.850,186.5,0
1.855,180.8,0
1.860,166.9,0
1.865,149.7,0
1.870,133.1,0
1.875,117.3,0
1.880,103.7,0
1.885,94.5,0
1.890,84.3,0
1.895,77.9,0
1.900,72.2,0
1.905,72.5,0
1.910,70.5,0
1.915,77.2,0
1.920,81.9,0
1.925,88.1,0
1.930,94.8,0
1.935,101.1,0
1.940,110.5,0
1.945,122.6,0
1.950,133.8,0
1.955,152.1,0
1.960,159.1,0
1.965,173.5,0
1.970,180.1,0
1.975,188.2,0
1.980,183.0,0
1.985,171.1,0
1.990,159.5,0
1.995,142.8,0
2.000,127.3,0
2.005,113.9,0
2.010,102.5,0
2.015,94.1,0
2.020,82.7,0
2.025,77.9,0
2.030,76.3,0
2.035,73.5,0
2.040,77.6,0
2.045,78.7,0
2.050,82.5,0
2.055,87.4,0
2.060,94.2,0
2.065,103.7,0
2.070,112.8,0
2.075,128.5,0
2.080,139.7,0
2.085,156.0,0
2.090,170.7,0
2.095,180.5,0
2.100,189.3,0
2.105,191.9,0
2.110,187.5,0
2.115,177.7,0
2.120,168.4,0
2.125,150.7,0
2.130,133.2,0
2.135,115.5,0
2.140,103.5,0
2.145,93.8,0
2.150,83.7,0
2.155,76.9,0
2.160,74.3,0
2.165,76.3,0
2.170,72.8,0
2.175,78.8,0
2.180,81.6,0
2.185,86.1,0
2.190,92.8,0
2.195,99.6,0
2.200,114.5,0
2.205,124.9,0
2.210,136.0,0
2.215,153.2,0
2.220,167.9,0
2.225,180.4,0
2.230,188.9,0
2.235,194.9,5
2.240,192.3,0
2.245,183.5,0
2.250,166.8,0
2.255,153.9,0
2.260,137.1,0
2.265,119.3,0
2.270,105.4,0
2.275,95.3,0
2.280,86.1,0
2.285,77.8,0
2.290,74.8,0
2.295,74.5,0
2.300,75.2,0
2.305,75.2,0
2.310,78.4,0
2.315,80.5,0
2.320,92.3,0
2.325,97.1,0
2.330,109.7,0
2.335,122.2,0
2.340,134.6,0
2.345,148.5,0
2.350,159.6,0
2.355,172.4,0
2.360,184.9,0
2.365,190.1,0
2.370,187.1,0
2.375,182.6,0
2.380,170.6,0
2.385,152.5,0
2.390,141.3,0
2.395,123.1,0
2.400,110.0,0
2.405,90.0,0
2.410,87.4,0
2.415,80.5,0
2.420,72.9,0
2.425,73.4,0
2.430,73.2,0
2.435,72.3,0
2.440,78.1,0
2.445,84.3,0
2.450,88.0,0
2.455,96.9,0
2.460,106.1,0
2.465,117.0,0
2.470,129.8,0
2.475,142.9,0
2.480,155.4,0
2.485,169.2,0
2.490,179.1,0
2.495,186.5,0
2.500,185.9,0
2.505,179.1,0
2.510,168.9,0
2.515,153.4,0
2.520,139.7,0
2.525,125.4,0
2.530,111.6,0
2.535,97.4,0
2.540,88.1,0
2.545,83.2,0
2.550,77.3,0
2.555,74.7,0
2.560,74.0,0
2.565,75.8,0
2.570,78.5,0
2.575,83.0,0
2.580,86.9,0
2.585,96.6,0
2.590,107.1,0
2.595,121.1,0
2.600,131.3,0
2.605,146.8,0
2.610,156.5,0
2.615,172.2,0
2.620,181.9,0
2.625,191.7,0
2.630,195.9,0
2.635,188.3,0
2.640,179.4,0
2.645,165.2,0
2.650,149.0,0
2.655,133.9,0
2.660,114.9,0
2.665,104.3,0
2.670,90.9,0
2.675,83.9,0
2.680,76.5,0
2.685,76.1,0
2.690,72.2,0
2.695,70.6,0
2.700,71.6,0
2.705,81.5,0
2.710,82.9,0
2.715,91.2,0
2.720,98.9,0
2.725,109.7,0
2.730,123.8,0
2.735,139.2,0
2.740,150.9,0
2.745,167.3,0
2.750,177.4,0
2.755,186.8,0
2.760,192.4,5
2.765,189.3,0
2.770,184.3,0
2.775,172.8,0
2.780,157.2,0
2.785,141.1,0
2.790,123.3,0
2.795,109.0,0
2.800,94.5,0
2.805,86.4,0
2.810,77.9,0
2.815,77.6,0
2.820,71.6,0
2.825,70.9,0
2.830,73.3,0
2.835,75.6,0
2.840,81.3,0
2.845,89.5,0
2.850,97.6,0
2.855,104.9,0
2.860,116.5,0
2.865,128.7,0
2.870,142.0,0
2.875,157.6,0
2.880,169.0,0
2.885,180.0,0
2.890,190.8,0
2.895,192.0,0
2.900,187.7,0
2.905,180.8,0
2.910,161.7,0
2.915,147.5,0
2.920,132.8,0
2.925,114.8,0
2.930,103.7,0
2.935,90.1,0
2.940,83.3,0
2.945,77.3,0
2.950,73.9,0
2.955,72.8,0
2.960,73.5,0
2.965,72.5,0
2.970,78.8,0
2.975,84.5,0
2.980,88.9,0
2.985,99.1,0
2.990,110.9,0
2.995,118.9,0
3.000,131.8,0
3.005,147.7,0
3.010,157.3,0
3.015,171.1,0
3.020,181.5,0
3.025,187.0,0
3.030,187.1,0
3.035,176.1,0
3.040,167.2,0
3.045,153.2,0
3.050,137.3,0
3.055,120.2,0
3.060,109.6,0
3.065,96.3,0
3.070,87.3,0
3.075,78.6,0
3.080,74.7,0
3.085,74.2,0
3.090,73.2,0
3.095,77.0,0
3.100,82.2,0
3.105,82.8,0
3.110,86.5,0
3.115,95.5,0
3.120,107.0,0
3.125,117.6,0
3.130,129.9,0
3.135,142.1,0
3.140,156.6,0
3.145,172.0,0
3.150,181.8,0
3.155,190.3,0
3.160,191.7,0
3.165,189.1,0
3.170,181.5,0
3.175,168.6,0
3.180,151.6,0
3.185,135.4,0
3.190,120.6,0
3.195,106.7,0
3.200,93.8,0
3.205,85.5,0
3.210,78.7,0
3.215,74.3,0
3.220,73.7,0
3.225,69.6,0
3.230,74.0,0
3.235,78.9,0
3.240,83.1,0
3.245,90.4,0
3.250,96.6,0
3.255,104.0,0
3.260,120.0,0
3.265,131.1,0
3.270,144.7,0
3.275,157.3,0
3.280,170.7,0
3.285,184.5,0
3.290,191.3,0
3.295,194.8,5
3.300,189.1,0
3.305,177.6,0
3.310,167.8,0
3.315,151.1,0
3.320,132.5,0
3.325,117.2,0
3.330,105.2,0
3.335,91.8,0
3.340,82.5,0
3.345,78.4,0
3.350,73.1,0
3.355,70.5,0
3.360,73.2,0
3.365,74.6,0
3.370,78.4,0
3.375,83.3,0
3.380,88.9,0
3.385,95.7,0
3.390,108.6,0
3.395,119.0,0
3.400,131.7,0
3.405,146.5,0
3.410,160.5,0
3.415,171.6,0
3.420,183.4,0
3.425,189.5,0
3.430,189.3,0
3.435,187.6,0
3.440,176.5,0
3.445,162.7,0
3.450,147.7,0
3.455,129.6,0
3.460,116.6,0
3.465,97.8,0
3.470,89.8,0
3.475,83.1,0
3.480,78.9,0
3.485,73.5,0
3.490,71.4,0
3.495,71.7,0
3.500,73.1,0
3.505,74.8,0
3.510,81.9,0
3.515,90.9,0
3.520,99.0,0
3.525,109.1,0
3.530,118.6,0
3.535,132.3,0
3.540,145.9,0
3.545,160.1,0
3.550,174.4,0
3.555,183.4,0
3.560,185.8,0
3.565,188.7,0
3.570,182.4,0
3.575,171.7,0
3.580,155.3,0
3.585,142.0,0
3.590,125.1,0
3.595,110.3,0
3.600,98.7,0
3.605,87.7,0
3.610,82.2,0
3.615,78.5,0
3.620,76.2,0
3.625,72.1,0
3.630,74.5,0
3.635,74.8,0
3.640,78.4,0
3.645,86.1,0
3.650,93.4,0
3.655,100.6,0
3.660,111.5,0
3.665,122.0,0
3.670,137.4,0
3.675,151.6,0
3.680,164.5,0
3.685,178.5,0
3.690,189.0,0
3.695,193.3,0
3.700,194.2,0
3.705,188.5,0
3.710,177.0,0
3.715,163.3,0
3.720,144.4,0
3.725,130.1,0
3.730,113.3,0
3.735,100.7,0
3.740,90.2,0
3.745,84.8,0
3.750,76.8,0
3.755,74.3,0
3.760,72.0,0
3.765,70.9,0
3.770,75.8,0
3.775,79.9,0
3.780,82.8,0
3.785,89.6,0
3.790,99.4,0
3.795,108.4,0
3.800,121.7,0
3.805,132.9,0
3.810,150.8,0
3.815,162.1,0
3.820,173.7,0
3.825,188.0,0
3.830,192.4,5
3.835,193.8,5
3.840,189.4,0
3.845,181.0,0
3.850,169.7,0
3.855,149.0,0
3.860,134.3,0
3.865,116.6,0
3.870,102.5,0
3.875,90.8,0
3.880,82.5,0
3.885,76.1,0
3.890,72.5,0
3.895,73.4,0
3.900,73.7,0
3.905,75.9,0
3.910,77.3,0
3.915,82.1,0
3.920,87.8,0
3.925,95.4,0
3.930,105.9,0
3.935,114.7,0
3.940,129.1,0
3.945,146.5,0
3.950,156.6,0
3.955,169.1,0
3.960,183.1,0
3.965,190.4,0
3.970,193.4,0
3.975,188.6,0
3.980,181.2,0
3.985,165.5,0
3.990,155.0,0
3.995,137.0,0
4.000,120.8,0
4.005,102.7,0
4.010,91.2,0
4.015,86.3,0
4.020,79.5,0
4.025,73.5,0
4.030,72.9,0
4.035,71.6,0
4.040,73.2,0
4.045,74.9,0
4.050,77.4,0
4.055,85.9,0
4.060,93.6,0
4.065,103.4,0
4.070,113.9,0
4.075,123.5,0
4.080,137.1,0
4.085,152.7,0
4.090,165.3,0
4.095,177.4,0
4.100,184.7,0
4.105,187.3,0
4.110,183.2,0
4.115,178.9,0
4.120,165.9,0
4.125,152.3,0
4.130,134.6,0
4.135,119.9,0
4.140,109.7,0
4.145,94.0,0
4.150,83.6,0
4.155,79.7,0
4.160,75.5,0
4.165,71.4,0
4.170,73.1,0
4.175,72.8,0
4.180,77.1,0
4.185,82.5,0
4.190,86.0,0
4.195,95.2,0
4.200,103.0,0
4.205,111.9,0
4.210,126.8,0
4.215,139.8,0
4.220,152.8,0
4.225,167.0,0
4.230,179.1,0
4.235,190.4,0
4.240,195.0,0
4.245,195.0,0
4.250,189.5,0
4.255,179.7,0
4.260,164.5,0
4.265,146.8,0
4.270,129.9,0
4.275,114.0,0
4.280,101.8,0
4.285,89.5,0
4.290,83.6,0
4.295,76.3,0
4.300,71.4,0
4.305,72.8,0
4.310,71.1,0
4.315,73.2,0
4.320,77.5,0
4.325,81.3,0
4.330,89.5,0
4.335,99.3,0
4.340,107.9,0
4.345,120.9,0
4.350,132.2,0
4.355,145.9,0
4.360,162.9,0
4.365,172.3,0
4.370,183.4,0
4.375,192.7,0
4.380,197.6,5
4.385,193.2,0
4.390,183.0,0
4.395,172.0,0
4.400,156.5,0
4.405,137.9,0
4.410,121.3,0
4.415,107.0,0
4.420,97.6,0
4.425,86.0,0
4.430,77.6,0
4.435,75.7,0
4.440,74.2,0
4.445,72.3,0
4.450,69.4,0
4.455,77.3,0
4.460,75.7,0
4.465,84.9,0
4.470,91.8,0
4.475,100.9,0
4.480,111.3,0
4.485,124.1,0
4.490,135.1,0
4.495,150.6,0
4.500,164.0,0
4.505,177.6,0
4.510,185.0,0
4.515,193.6,0
4.520,191.1,0
4.525,191.2,0
4.530,176.7,0
4.535,162.0,0
4.540,147.1,0
4.545,133.5,0
4.550,114.1,0
4.555,101.7,0
4.560,91.8,0
4.565,81.6,0
4.570,76.9,0
4.575,72.9,0
4.580,70.5,0
4.585,70.3,0
4.590,73.2,0
4.595,75.7,0
4.600,78.2,0
4.605,88.4,0
4.610,96.0,0
4.615,102.3,0
4.620,115.6,0
4.625,126.4,0
4.630,141.3,0
4.635,155.1,0
4.640,167.5,0
4.645,175.8,0
4.650,186.8,0
4.655,190.6,0
4.660,188.1,0
4.665,182.1,0
4.670,167.8,0
4.675,154.0,0
4.680,134.8,0
4.685,121.6,0
4.690,107.4,0
4.695,96.0,0
4.700,86.7,0
4.705,82.7,0
4.710,74.0,0
4.715,72.9,0
4.720,75.3,0
4.725,72.6,0
4.730,78.9,0
4.735,80.8,0
4.740,88.6,0
4.745,93.0,0
4.750,102.1,0
4.755,111.5,0
4.760,124.9,0
4.765,136.4,0
4.770,148.0,0
4.775,163.4,0
4.780,175.6,0
4.785,187.6,0
4.790,197.5,0
4.795,197.0,0
4.800,193.0,0
4.805,184.4,0
4.810,173.0,0
4.815,153.4,0
4.820,138.9,0
4.825,119.9,0
4.830,104.2,0
4.835,95.1,0
4.840,85.0,0
4.845,78.9,0
4.850,73.2,0
4.855,71.4,0
4.860,69.4,0
4.865,70.6,0
4.870,75.1,0
4.875,78.4,0
4.880,85.6,0
4.885,92.6,0
4.890,101.6,0
4.895,113.0,0
4.900,125.2,0
4.905,137.7,0
4.910,150.5,0
4.915,165.8,0
4.920,177.0,0
4.925,186.0,0
4.930,196.3,0
4.935,196.4,5
4.940,196.5,0
4.945,185.4,0
4.950,171.3,0
4.955,154.8,0
4.960,135.0,0
4.965,119.4,0
4.970,104.7,0
4.975,95.1,0
4.980,82.5,0
4.985,80.8,0
4.990,72.3,0
4.995,71.5,0
5.000,72.7,0
5.005,72.7,0
5.010,75.1,0
5.015,77.6,0
5.020,83.5,0
5.025,91.2,0
5.030,100.9,0
5.035,108.1,0
5.040,121.7,0
5.045,136.6,0
5.050,148.8,0
5.055,165.2,0
5.060,177.8,0
5.065,186.5,0
5.070,195.8,0
5.075,196.5,0
5.080,188.6,0
5.085,181.7,0
5.090,167.8,0
5.095,150.1,0
5.100,131.8,0
5.105,120.2,0
5.110,105.5,0
5.115,94.7,0
5.120,88.8,0
5.125,78.5,0
5.130,71.4,0
5.135,72.2,0
5.140,72.5,0
5.145,72.8,0
5.150,-0.3,0
5.155,1.9,0
5.160,-0.3,0
5.165,0.4,0
5.170,1.0,0
5.175,3.6,0
5.180,2.3,0
5.185,0.2,0
5.190,0.4,0
5.195,-0.4,0
5.200,-0.1,0
5.205,2.4,0
5.210,0.0,0
5.215,2.1,0
5.220,0.1,0
5.225,-1.6,0
5.230,1.4,0
5.235,0.2,0
5.240,2.1,0
5.245,-1.6,0
5.250,-0.6,0
5.255,-0.6,0
5.260,-0.8,0
5.265,0.5,0
5.270,-0.6,0
5.275,-0.9,0
5.280,0.1,0
5.285,-0.1,0
5.290,-0.5,0
5.295,-1.4,0
