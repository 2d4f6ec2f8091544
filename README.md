# Timber Frame Dismantling Guide

A TCP console that works out which pegs and timbers must come out to reach a decayed temple beam.

    stet build
    tmp/main --listen 127.0.0.1:7070 --data data
