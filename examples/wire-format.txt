# Which wire format should the standard require?
proposals: JSON, CBOR, Protobuf, XML
majority: simple
order: JSON before CBOR

member Ann: JSON > CBOR > Protobuf > XML
member Bo: JSON > CBOR = XML > Protobuf
3 members: CBOR > Protobuf > JSON > XML
3 members: Protobuf > XML > JSON > CBOR
