apartment,area
1A,48.5
1B,72
2A,48.5
2B,72
3A,64.25
3B,91
