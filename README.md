# Honest response time percentiles

An HTTP service that merges response time histograms whose bucket edges don't match. SPEC.md says what it's for.

    stet run        # serves it at http://127.0.0.1:8080
