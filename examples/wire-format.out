The agenda decides: 2 proposals can win, depending on the order.

Members: 8
To displace the survivor: more than 1/2 of the votes cast
Required order: JSON before CBOR

Proposal       Agendas won  Share
CBOR                     8  66.7%
Protobuf                 4  33.3%
JSON                     0   0.0%
XML                      0   0.0%
All permitted           12

Example agendas
  CBOR wins with: JSON, Protobuf, CBOR, XML
  Protobuf wins with: JSON, CBOR, Protobuf, XML

Why the order matters
  No proposal can displace every rival.
  A proposal can win only if each rival that displaces it is knocked out before they meet.

  Circle: Protobuf, JSON, CBOR
    Protobuf displaces JSON, 6 to 2.
    JSON displaces CBOR, 5 to 3.
    CBOR displaces Protobuf, 5 to 3.

Members who prefer the row to the column (* is enough to displace it)
                 (1)  (2)  (3)  (4)
  (1)  JSON       -    5*   2    5*
  (2)  CBOR       3    -    5*   4*
  (3)  Protobuf   6*   3    -    7*
  (4)  XML        3    3    1    -
