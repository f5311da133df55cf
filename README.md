# Splice console

A TCP console for the technicians of a small fiber provider.

    stet build
    TECHNICIANS=rui:a-long-random-token tmp/main --listen 127.0.0.1:7000 --data data
