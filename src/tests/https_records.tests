// The parameters of HTTPS and SVCB records (RFC 9460).
import server/scenarios { CommandResult, run_command }
import /src/main { refusal, with_tool }

test "parameters are sorted, and give one record however they're spelled" with scenarios {
  input = """
    $ORIGIN example.com.
    $TTL 300
    svc HTTPS 2 pool ( ipv6hint=2001:DB8:0::2,2001:db8::1 PORT=08443 ech=AQID
            mandatory=port,key1 no-default-alpn="" alpn=h3,h2 ipv4hint="192.0.2.9,192.0.2.1" )
    $ORIGIN example.net.
        HTTPS 1 Pool key3=\\001\\187
        HTTPS 1 pool.example.net. port="443"\n
    """

  stdout = """
    svc.example.com.\t300\tIN\tHTTPS\t1 pool.example.net. port="443"
    svc.example.com.\t300\tIN\tHTTPS\t2 pool.example.com. mandatory="alpn,port" alpn="h3,h2" no-default-alpn port="8443" ipv4hint="192.0.2.9,192.0.2.1" ech="AQID" ipv6hint="2001:db8::2,2001:db8::1"\n
    """

  with_tool(() => {
    expect run_command("", input: input) == CommandResult { stdout }
  })
}

test "a parameter's escapes are read once as a string, and again in a list" with scenarios {
  input = """
    a 60 SVCB 16 f\\.oo alpn="f\\\\\\\\oo\\\\,bar,h2"
    a 60 SVCB 16 f\\046oo alpn=f\\\\\\092oo\\092,bar,h2
    _dns 60 SVCB 1 @ key667="Hi; (\\"x\\")\\210" key9= dohpath=/q\{?dns}&a=b alpn=h2\n
    """

  stdout = """
    _dns.example.org.\t60\tIN\tSVCB\t1 example.org. alpn="h2" dohpath="/q\{?dns}&a=b" key9 key667="Hi; (\\"x\\")\\210"
    a.example.org.\t60\tIN\tSVCB\t16 f\\.oo.example.org. alpn="f\\\\\\\\oo\\\\,bar,h2"\n
    """

  with_tool(() => {
    expect run_command("--origin example.org", input: input) == CommandResult { stdout }
  })
}

test "a key is repeated even if it's spelled another way" with scenarios {
  records = "a HTTPS 1 . port=443\nb HTTPS 1 . port=443 alpn=h2 key3=\\001\\187\n"
  with_tool(() => {
    expect run_command("", input: "$ORIGIN example.com.\n$TTL 300\n{records}")
      == refusal(1, `<stdin>:4: 'key3=\001\187': the record already has this key`)
  })
}
