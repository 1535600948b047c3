The agenda decides: 2 proposals can win, depending on the order.

Members: 8
To displace the survivor: more than 1/2 of the votes cast
Required order: JSON before CBOR

Proposal       Agendas won  Share
CBOR                     8  66.7%
Protobuf                 4  33.3%
JSON                     0   0.0%
XML                      0   0.0%
All permitted           12

Example agendas
  CBOR wins with: JSON, Protobuf, CBOR, XML
  Protobuf wins with: JSON, CBOR, Protobuf, XML
