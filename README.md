# Mix Bus Headroom Checker

An HTTP service that tells a live sound engineer which buses of a show will clip.
