
1682226013 6141 6 2 3422
