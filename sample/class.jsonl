{"time":"2027-01-05T09:00:00Z","student":"ann","exercise":"average","type":"snapshot","text":"marks = [4, 6, 8]\n"}
{"time":"2027-01-05T09:00:20Z","student":"bo","exercise":"average","type":"snapshot","text":"marks = [4, 6, 8]\n"}
{"time":"2027-01-05T09:01:30Z","student":"ann","exercise":"average","type":"edit","offset":18,"inserted":"def average(xs)\n    return sum(xs) / len(xs)\nprint(\"Average: \" + average(marks))\n"}
{"time":"2027-01-05T09:01:35Z","student":"ann","exercise":"average","type":"run","outcome":"syntax_error","errors":[{"line":2,"kind":"SyntaxError","message":"expected ':'"}]}
{"time":"2027-01-05T09:02:15Z","student":"ann","exercise":"average","type":"edit","offset":29,"deleted":5,"inserted":"(xs):\n"}
{"time":"2027-01-05T09:02:20Z","student":"ann","exercise":"average","type":"run","outcome":"runtime_error","errors":[{"line":4,"kind":"TypeError","message":"can only concatenate str (not \"float\") to str"}]}
{"time":"2027-01-05T09:02:40Z","student":"bo","exercise":"average","type":"edit","offset":18,"inserted":"def average(xs):\n    total = 0\n    for i in range(4):\n        total += xs[i]\n    return total / 3\nprint(\"Average:\", average(marks))\n"}
{"time":"2027-01-05T09:02:45Z","student":"bo","exercise":"average","type":"run","outcome":"runtime_error","errors":[{"line":5,"kind":"IndexError","message":"list index out of range","calls":[7]}]}
{"time":"2027-01-05T09:04:20Z","student":"ann","exercise":"average","type":"edit","offset":18,"inserted":"# Works out the mean.\n"}
{"time":"2027-01-05T09:04:25Z","student":"ann","exercise":"average","type":"run","outcome":"runtime_error","errors":[{"line":5,"kind":"TypeError","message":"can only concatenate str (not \"float\") to str"}]}
{"time":"2027-01-05T09:06:45Z","student":"bo","exercise":"average","type":"edit","offset":62,"deleted":8,"inserted":"range(1, 4)"}
{"time":"2027-01-05T09:06:50Z","student":"bo","exercise":"average","type":"run","outcome":"runtime_error","errors":[{"line":5,"kind":"IndexError","message":"list index out of range","calls":[7]}]}
{"time":"2027-01-05T09:06:55Z","student":"ann","exercise":"average","type":"edit","offset":106,"deleted":15,"inserted":"average(marks)"}
{"time":"2027-01-05T09:07:00Z","student":"ann","exercise":"average","type":"run","outcome":"syntax_error","errors":[{"line":5,"kind":"SyntaxError","message":"'(' was never closed"}]}
{"time":"2027-01-05T09:08:00Z","student":"ann","exercise":"average","type":"edit","offset":106,"deleted":15,"inserted":"average(marks))\n"}
{"time":"2027-01-05T09:08:05Z","student":"ann","exercise":"average","type":"run","outcome":"runtime_error","errors":[{"line":5,"kind":"TypeError","message":"can only concatenate str (not \"float\") to str"}]}
{"time":"2027-01-05T09:11:25Z","student":"ann","exercise":"average","type":"edit","offset":102,"deleted":19,"inserted":"\" + str(average(marks)))"}
{"time":"2027-01-05T09:11:30Z","student":"ann","exercise":"average","type":"run","outcome":"passed"}
{"time":"2027-01-05T09:11:31Z","student":"ann","exercise":"average","type":"snapshot","text":"marks = [4, 6, 8]\n# Works out the mean.\ndef average(xs):\n    return sum(xs) / len(xs)\nprint(\"Average: \" + str(average(marks)))\n"}
{"time":"2027-01-05T09:11:50Z","student":"bo","exercise":"average","type":"edit","offset":62,"deleted":11,"inserted":"range(4)"}
{"time":"2027-01-05T09:11:55Z","student":"bo","exercise":"average","type":"run","outcome":"runtime_error","errors":[{"line":5,"kind":"IndexError","message":"list index out of range","calls":[7]}]}
{"time":"2027-01-05T09:16:35Z","student":"bo","exercise":"average","type":"edit","offset":89,"deleted":5,"inserted":"xs[i + 1]"}
{"time":"2027-01-05T09:16:40Z","student":"bo","exercise":"average","type":"run","outcome":"runtime_error","errors":[{"line":5,"kind":"IndexError","message":"list index out of range","calls":[7]}]}
{"time":"2027-01-05T09:16:41Z","student":"bo","exercise":"average","type":"snapshot","text":"marks = [4, 6, 8]\ndef average(xs):\n    total = 0\n    for i in range(4):\n        total += xs[i + 1]\n    return total / 3\nprint(\"Average:\", average(marks))\n"}
{"time":"2027-01-05T11:00:00Z","student":"cy","exercise":"average","type":"snapshot","text":"marks = [4, 6, 8]\n"}
{"time":"2027-01-05T11:01:00Z","student":"cy","exercise":"average","type":"edit","offset":18,"inserted":"print(\"Average:\", sum(mark) / 2)\n"}
{"time":"2027-01-05T11:01:05Z","student":"cy","exercise":"average","type":"run","outcome":"runtime_error","errors":[{"line":2,"kind":"NameError","message":"name 'mark' is not defined"}]}
{"time":"2027-01-05T11:01:50Z","student":"cy","exercise":"average","type":"run","outcome":"finished"}
{"time":"2027-01-05T11:01:51Z","student":"cy","exercise":"average","type":"snapshot","text":"marks = [4, 6, 8]\nprint(\"Average:\", sum(marks) / 2)\n"}
