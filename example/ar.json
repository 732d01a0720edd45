{
  "greeting": "أهلا \u2068{name}!",
  "inbox": {
    "shared": "{count, plural, zero {{gender, select, female {لم تشارك صورا} other {لم يشارك صورا}}} one {{gender, select, female {شاركت صورة} other {شارك صورة}}} two {{gender, select, female {شاركت صورتين} other {شارك صورتين}}} few {{gender, select, female {شاركت {count} صور} other {شارك {count} صور}}} many {{gender, select, female {شاركت {count} صورة} other {شارك {count} صورة}}} other {{gender, select, female {شاركت {count} صورة} other {شارك {count} صورة}}}}",
    "unread": "{count, plural, zero {لا رسائل} one {رسالة} two {رسالتان} many {# رسالة} other {# رسالة}}"
  },
  "cart.checkoutButton": "ادفع الآن",
  "trial": "{days, plural, zero {لا أيام} one {يوم} two {يومان} few {أيام} many {# يوما} other {# يوم}}"
}
