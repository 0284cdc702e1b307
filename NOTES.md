# Notes

## Open questions about the spec
- **What does the device demand?** The spec invents it and gives no numbers. It has OpenGL's std140 alignments here, and takes uploads of whole four-byte words.
- **Is a gap sent when it costs exactly as much as another upload?** No. The spec joins when the gap costs less, and both choices cost the same.
- **Does each material and object keep a block of its own?** No. There is one block for each frequency, and the renderer sets the next object's values before it draws that object.

## Rules that must always hold
1. After I make a draw's uploads, the device's bytes are exactly my current parameters.
2. Setting a parameter to the value it has causes no upload, and nor does changing it and changing it back between two draws.
3. Two changed ranges in a block are joined whenever the gap costs less than another upload. No other unchanged words are resent.
4. Every parameter is where the device expects it: in its frequency's block, aligned and padded.
5. Setting one parameter never changes another.
6. A declaration or a value that's refused changes nothing.
