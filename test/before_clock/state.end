
1425187460 3716 11 2 2819
