4x3 1000 1000 1000 1000  3000 3000 3000 3000  3000 3000 3000 2400
4x3 1004 1002 1003 1001  3010 1300 3005 3002  3004 3008 3001 2403
4x3  995  998  997  999  2990 2994 2996 2997  2995 2993 2998 2398
