[{"key":["jan"],"value":7}]
[{"key":[],"value":4}]
{"entries":[{"key":["jan"],"value":7}]}
{"columns":[],"rows":[{"parts":[],"count":8,"summary":43,"cells":[]},{"parts":[{"part":"leeds"}],"count":3,"summary":17,"cells":[]},{"parts":["others"],"count":5,"summary":26,"cells":[]}]}
{"report":{"columns":[{"part":"jan"}],"rows":[{"parts":[],"count":1,"summary":7,"cells":[{"column":{"part":"jan"},"count":1,"summary":7}]}]}}
"others"
true
true
true
true
true
true true
true
