# The Lighthouse
Far from the harbor there is a lighthouse. An old man called Ivo lives there alone. Every night he goes up to the top and makes the big lamp ready.

One night there was a storm, and the lamp went out. Ivo could hear a boat in the dark. It was looking for the harbor, and it was very near the rocks.

He had no light, so he opened the window and began to sing. He sang all night, and the men in the boat heard him and kept away.

In the morning they came into the harbor with their net full of fish. "Thank you," they told him later. "We have never heard anything so bad. Nobody could go near it."
