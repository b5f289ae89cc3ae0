# The Letter
When Sam was ten, he found a letter under the floor of his room. It was yellow and very old.

"If you can read this," it said, "go to the garden and look under the apple tree."

Sam ran out at once. Under the tree he found a box. In the box lay a rusty compass, a cracked whistle, and another letter. He saw that it was from a girl who had lived in the house a hundred years before.

"These are my best things," she wrote. "Please play with them. Then put in something that you love, and write to the next child."

Sam thought about it for three days. Then he put his red ball in the box, and sat down at the table to write. It was the longest letter of his life, and he did not show it to anyone.
