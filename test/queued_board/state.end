
1581254766 39654 26 3 13458
