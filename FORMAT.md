# The aircraft's file
A file has a header, an index, the records and a checksum, with no padding, in at most 65,535 bytes.
Numbers are little-endian. Coordinates and heights are whole metres, within ±1,000,000,000.

| Part | Field | Type |
|-|-|-|
| Header | `ASP1` | 4 bytes |
| | number of areas | u16 |
| Index, for each area | west, south, east and north of the smallest box around it | 4 × i32 |
| | offset of its record, from the start of the file | u16 |
| Record, for each area | size of its name, at least 1 | u8 |
| | name | UTF-8 |
| | floor and ceiling | 2 × i32 |
| | number of windows, at least 1 | u8 |
| | each window's start and end, in minutes after midnight | 2 × u16 |
| | number of corners, at least 3 | u8 |
| | each corner's east and north | 2 × i32 |
| Checksum | CRC-32, as in zlib, of all that comes before it | u32 |

Areas keep the source's order. Corners run counterclockwise, and an outline never crosses or touches
itself. A window includes its start but not its end, and runs past midnight if its end is the smaller.

To find what restricts a position, go through the index, and test just the records whose box has the
position in it. An outline's edge, the floor and the ceiling all count as restricted.
