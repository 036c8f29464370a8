import system { FakeLog, FakeStdout }

test "the demo prints its reports" {
  var stdout = FakeStdout.new()
  code = with Console = edit stdout, Log = FakeLog.new() { main() }
  expect code == 0
  expect stdout.out.utf8_lossy() == """
    Sales by region, store, product
      north (3 entries)
        leeds (2 entries)
          tea: 5
          jam: 2
        york (1 entry)
          tea: 7
      south (1 entry)
        bath (1 entry)
          jam: 4
    Tea by region, store
      north (2 entries)
        leeds: 5
        york: 7
    Takings by product, region
      tea (1 entry)
        north: 3600
      jam (2 entries)
        north: 500
        south: 1000
    Refused: north/leeds/tea would be overwritten
    Sales by region, store, product
      north (2 entries)
        leeds (2 entries)
          tea: 12
          jam: 2
    Year to date  total  jan  feb  mar  apr
    all              58   16   11   31    -
      south          34    4    -   30    -
        bath         34    4    -   30    -
      north          24   12   11    1    -
        hull          9    -    8    1    -
        (others)     15   12    3    -    -

    """
}
