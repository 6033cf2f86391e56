# The Photographer's Perfect Smile

A game in a web page, written in Stet. SPEC.md has the brief.
