.setter { display: grid; gap: 10px }
