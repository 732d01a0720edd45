"greeting"
  unclosed direction mark: the Arabic leaves FSI open
    branch:  Arabic whole message
    sample:  any values
    English: "Welcome back, {name}!"
    Arabic:  "\u0623\u0647\u0644\u0627 \N{FSI}{name}!"

"inbox.unread"
  missing case: the Arabic has no count[few] branch
    branch:  Arabic count[other]
    sample:  count=3
    English: "3 messages"
    Arabic:  "3 \u0631\u0633\u0627\u0644\u0629"

"cart.checkout"
  renamed key? its Arabic partner may be "cart.checkoutButton", so it's compared with that

"trial"
  lost placeholder: the Arabic leaves out {days}
    branch:  Arabic days[few]
    sample:  days=3
    English: "3 days"
    Arabic:  "\u0623\u064a\u0627\u0645"

5 pairs of messages, 4 problems
