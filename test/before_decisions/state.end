
376553791 7661 29 2 2819
