// What a refusal says when a caller prints it, or lets it reach the log.
import ./samples { sample_sales }

test "a refused graft's message lists the collisions" {
  var sales = sample_sales(), message = ""
  leeds = sales.slice([("store", "leeds")])
  sales.graft([("store", "york")], leeds) catch e { message = "{e}" }
  expect message == `entries would be overwritten at [["north", "york", "tea"]]`
}
