# The Window Tax

A game server that players reach with any line-by-line TCP client.

    stet build
    tmp/main --listen 127.0.0.1:1696
