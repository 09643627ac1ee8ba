# The channel list file
A file begins with the four bytes `CHAN` and one byte for its revision, and ends with a checksum of all the bytes before it. A file that breaks any rule here is refused.

| Field | Meaning |
|-|-|
| quality | How well the frequency is received, from 0 to 100. |
| network, service | The station's identifiers. Records that share both are duplicate signals of one station. |
| region | The code of a regional edition, or 0 for a national one. |
| number | The channel number, from 1 to 65,535. No two records share one. |
| flags | 1 for a parental lock, or else 0. |
| name | UTF-8 with no zero byte. It may be empty. |

Stations are stored in the order of their frequencies, and a station's *position* counts from 0 across the whole file. A station can be in several lists of favorites, but only once in each.

## Revision 1
Numbers are little-endian. Records have fixed sizes, so a television keeps only as much of a name as fits in 16 bytes, in whole characters. There are four lists of favorites, A to D.

| Part | Fields, with their sizes in bytes |
|-|-|
| Header | `CHAN` 4, revision 1, count of frequencies 2, first station of each list of favorites 4 × 2 |
| Each frequency | kilohertz 4, quality 1, count of its stations 2 |
| Each station, after all the frequencies | network 2, service 2, region 2, number 2, flags 1, name 16 (padded with zeros), next station in each list of favorites 4 × 2 |
| Checksum | the sum of the bytes, modulo 65,536, 2 |

The favorites are singly linked through the station records. A link is a station's position, or 0xFFFF at the end of a list. A station's link is ignored for a list that it isn't in.

## Revision 2
Numbers are big-endian. A name has up to 255 bytes, and there are eight lists of favorites, A to H.

| Part | Fields, with their sizes in bytes |
|-|-|
| Header | `CHAN` 4, revision 1, count of frequencies 2 |
| Each frequency | kilohertz 4, quality 1, count of its stations 2, and then those stations |
| Each station | network 2, service 2, region 2, number 2, flags 1, size of the name 1, name |
| Each of the eight lists of favorites | first node 4, last node 4 |
| Pool of nodes | count of nodes 4, and then the nodes |
| Each node | station's position 2, previous node 4, next node 4 |
| Checksum | CRC-32 as in gzip, 4 |

The favorites are doubly linked through the pool. A link is a node's position, or 0xFFFFFFFF at either end of a list. The two directions have to agree, and no node is in two lists. A node that no list reaches is free, and is ignored.
