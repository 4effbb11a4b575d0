/* It stays close to the two fields that it's about. */
#for-each { margin-block: 0.25rem -0.5rem }
