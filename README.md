# Unit load custody handshake

A TCP server that keeps track of which crew is answerable for each sealed cargo container.
