{
  "greeting": "Welcome back, {name}!",
  "inbox": {
    "shared": "{gender, select, female {{count, plural, one {She shared # photo} other {She shared # photos}}} other {{count, plural, one {He shared # photo} other {He shared # photos}}}}",
    "unread": "{count, plural, one {# message} other {# messages}}"
  },
  "cart.checkout": "Pay now",
  "trial": "{days, plural, one {# day} other {# days}}"
}
