# The Pufferfish Adds a Letter

A word puzzle in a web page, written in Stet. SPEC.md describes it.

    stet run --watch    # serves it at http://127.0.0.1:8080
    stet test
