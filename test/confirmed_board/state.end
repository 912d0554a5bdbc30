
1858406772 25164 39 2 6167
