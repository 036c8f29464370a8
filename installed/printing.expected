[Entry { key: ["jan"], value: 7 }]
[Entry { key: [], value: 4 }]
Sibling { part: leeds, count: 3, summary: 17 }
others 1 5.5
part(others) others false
1 5.5
Report { columns: [others], rows: [Row { parts: [], count: 1, summary: 5.5, cells: [Cell { column: others, count: 1, summary: 5.5 }] }, Row { parts: [part(others)], count: 1, summary: 5.5, cells: [Cell { column: others, count: 1, summary: 5.5 }] }] }
[part(feb), part(jan)]
true
true
true
true
true
