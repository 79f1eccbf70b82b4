# Matched Lens Set Finder
A parts server that searches measured lenses and spacers for sets whose errors cancel.
