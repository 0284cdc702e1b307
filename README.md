# shaderblocks
A package that places drawing parameters in padded blocks by how often they change, and lists the byte ranges to upload at each draw.
