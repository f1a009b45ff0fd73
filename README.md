# Player reward mailboxes

A TCP server that stores one gift for millions of players. SPEC.md says what it's for.
