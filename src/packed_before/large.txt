0 -1 4611686018427387903 4611686018427387904 -4611686018427387904 -4611686018427387905 9223372036854775807 9223372036854775808 -9223372036854775808 -9223372036854775809 2361183241434822606848 -2361183241434822606848 -4722366482869645213696 1000000000000000000000000000000
