// The addresses of some shared caves.
export const loop = "/#cave=1.ABCEFHIJ.A605x100-B800x155-C700x360-D840x515-E580x555-F445x675-G320x505-H110x405-I280x310-J265x110.AC-AI-BC-CD-CE-EF-FG-GI-HI-IJ.TG9vcA.5f148c34"
export const outer = "/#cave=4.BDFHJLNP.A570x210-B640x90-C700x310-D860x250-E700x450-F860x510-G570x550-H640x670-I390x550-J320x670-K260x450-L100x510-M260x310-N100x250-O390x210-P320x90.AB-AC-AO-BD-BP-CD-CE-DF-EF-EG-FH-GH-GI-HJ-IJ-IK-JL-KL-KM-LN-MN-MO-NP-OP.T3V0ZXI.74f2144d"
export const rings = "/#cave=4.ACEGIKMO.A570x210-B640x90-C700x310-D860x250-E700x450-F860x510-G570x550-H640x670-I390x550-J320x670-K260x450-L100x510-M260x310-N100x250-O390x210-P320x90.AB-AC-AO-BD-BP-CD-CE-DF-EF-EG-FH-GH-GI-HJ-IJ-IK-JL-KL-KM-LN-MN-MO-NP-OP.UmluZ3M.b9f08d06"
export const tight = "/#cave=2.ABCEFHIJ.A605x100-B860x375-C660x375-D760x375-E580x555-F445x675-G320x505-H110x405-I280x310-J265x110.AC-BD-CD-CE-EF-FG-GI-HI-IJ.VGlnaHQ.da55af20"
