expect covers("ip", "ip") and not covers("ip", "ip6") and not covers("ip", "i")
expect not covers("ip", "IP")
expect covers("cal.*", "cal.flow") and covers("cal.*", "cal.") and covers("cal.*", "cal.*")
expect not covers("cal.*", "calm") and not covers("cal.*", "cal") and not covers("cal.*", "local.x")
expect covers("*", "anything") and covers("é*", "été") and not covers("é*", "è")
expect covers("a*b", "a*b") and not covers("a*b", "axb") and not covers("*b", "ab")
expect covers("a**", "a*b") and not covers("a**", "ab")
