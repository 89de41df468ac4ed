type Action = coin | say(Text)

expect quoted(Action.coin) == "coin" and quoted(Action.say("a ")) == `say("a ")`
expect quoted(-12) == "-12" and quoted(1.5) == "1.5" and quoted(true) == "true"
expect quoted([1, 2]) == "[1, 2]"
expect quoted("[é\"]") == `"[é\"]"`
expect quoted(Char(u8(32))) == "' '"
