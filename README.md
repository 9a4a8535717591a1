# Solar home control box
A UDP server that plays a household's solar controller. It's being built: SPEC.md says what it will do.
