test "outer spaces, byte-order marks, blank lines and # lines are ignored" {
  text = "\u{feff}# proxies\r\n\r\n  By Proxy \t\r\n\u{a0} # more\n\u{feff}\u{feff}# joined\n"
    + " \u{feff} \n\u{3000}\n\u{feff}privacy\u{a0}\nguard #1\n--"
  expect parse(text).phrases == ["by proxy", "privacy", "guard #1", "--"]
}

test "a list with no phrases has no stand-ins" {
  proxies = each(Proxies.empty(), parse(""), parse("# none yet\n\n \u{a0}\n\u{feff}\n"))
  expect not proxies.is_stand_in(each("Mallory", "# none yet", ""))
}

test "a holder is a stand-in if it has any phrase, in any case, even inside a word" {
  holder = each("REDACTED FOR PRIVACY", "privacy", "MyPrivacyGuard", "Domains By Proxy, LLC")
  expect parse("privacy\nBY PROXY\n").is_stand_in(holder)
}

test "spaces and punctuation have to match as written" {
  holder = each("ByProxy", "By  Proxy", "By-Proxy", "By\u{a0}Proxy", "Proxy", "Whois Inc", "Quick")
  expect not parse("by proxy\nwhois, inc\nquick.*\n").is_stand_in(holder)
}

test "case doesn't count beyond ASCII either, but accents do" {
  (phrase, holder, is_stand_in) = each(
    ("données privées", "DONNÉES PRIVÉES SA", true),
    ("privé", "PRIVE\u{301}", true),
    ("prive\u{301}", "Privé", true),
    ("скрыт", "ДАННЫЕ СКРЫТЫ", true),
    ("ΠΡΟΣ", "Προστασία", true),
    ("strasse", "Datenstraße", true),
    ("prive", "Privé", false),
    ("prive", "Prive\u{301}", false),
    ("gizli", "GİZLİ", false),
    ("privacy", "Priv\u{430}cy", false),
  )

  expect parse(phrase).is_stand_in(holder) == is_stand_in
}
