test "only a lease's own line names a leased file" {
  listed = """
    1: LEASE  BREAKING  READ 3484 fe:00:9978073 0 EOF
    1: -> LEASE  BREAKER   READ 3490 <none>:0 0 EOF
    2: POSIX  ADVISORY  WRITE 512 00:19:1204 0 EOF
    3: DELEG  ACTIVE    WRITE 871 103:02:18446744073709551615 0 EOF
    """
  expect listed.lines().filter_map(line => leased_inode(line)) == [9_978_073, -1]
}
