# Wind for Each Runway

A UDP server that summarizes wind readings for each runway, and advises which runway to use.

    stet build
    tmp/main --config airfield.json --sensors 127.0.0.1:9001 --displays 127.0.0.1:9000
